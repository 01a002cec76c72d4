// Tests the ways to write a test of a flag: its string, its receiver, a `?.` and an `await`.
import ./flag_tests { Syntax }
import ./language { Language }
import ./reports { dead_ranges, new_checker, report, shortened }

test "a flag's name is seen in a string with a prefix or a suffix" {
  expect report(:csharp, [
    `if (f.IsEnabled(@"typo")) A();`,
    `if (f.IsEnabled(@"off") || ok) B();`,
    `if (f.IsEnabled($"off{n}") || ok) C();`,
  ])
    == [
      `1: unknown flag: "typo" isn't in the register`,
      `2: simplify: f.IsEnabled(@"off") || ok  ==>  ok`,
    ]

  expect report(:rust, [
    `if is_enabled(r#"typo"#) { a(); }`,
    `if is_enabled(r"off") {`,
    "b();",
    "}",
  ])
    == [
      `1: unknown flag: "typo" isn't in the register`,
      `2: always false: is_enabled(r"off")`,
      "3: dead code: the condition on line 2 is always false",
    ]

  expect report(:c, [
    `if (isEnabled(L"wide")) a();`,
    `if (isEnabled(R"(raw)")) b();`,
    `if (isEnabled("off"sv) || ok) c();`,
  ])
    == [
      `1: unknown flag: "wide" isn't in the register`,
      `2: unknown flag: "raw" isn't in the register`,
      `3: simplify: isEnabled("off"sv) || ok  ==>  ok`,
    ]
}

// Each language's other ways to write "NAME".
table spellings_of(language: Language) -> Str {
  :c                          => `L"NAME" u"NAME" U"NAME" u8"NAME" R"(NAME)" LR"-(NAME)-" "NAME"s u8"NAME"sv R"(NAME)"s`
  :csharp                     => `@"NAME" $"NAME" $@"NAME" @$"NAME"`
  :rust                       => `r"NAME" r#"NAME"# r##"NAME"##`
  :go or :java or :javascript => ""
}

test "a flag gets the same findings in any kind of string as in plain quotes" {
  language = each(Language.c, Language.csharp, Language.rust)
  name = each("on", "off", "beta", "staged", "new", "", "(é)")
  (plain, spelled) =
    ("\"{name}\"", each(spellings_of(language).words().list()).replace("NAME", name))
  code = each(
    "if (isEnabled(X)) \{\na();\n} else \{\nb();\n}",
    `if (f() && !flags.isEnabled(X, user) || ON && a) {}`,
    `if (isEnabled(X) && a && isEnabled(PLAIN)) {}`,
    "if (isEnabled(X)) \{\nif (!isEnabled(X)) \{\na();\n} }",
    "if (isEnabled(PLAIN, u)) \{\nif (!isEnabled(X, u)) \{\na();\n} }",
    "if (STAGED) \{\na = isEnabled(X); if (!STAGED) \{\nb();\n} }",
    "if (isEnabled(PLAIN)) \{\ndisable(X); if (!isEnabled(PLAIN)) \{\na();\n} }",
    "if (isEnabled(X)) \{\ndisable(PLAIN); if (!isEnabled(X)) \{\na();\n} }",
  ).replace("PLAIN", plain)

  expect report(language, [code.replace("X", spelled)])
      .map(entry => shortened(entry.replace(spelled, plain)))
    == report(language, [code.replace("X", plain)])
}

test "strings that only look alike aren't taken to be equal" {
  (language, first, second) = each(
    (Language.csharp, `isEnabled("a\tb")`, `isEnabled(@"a\tb")`),
    (Language.csharp, `isEnabled("{{")`, `isEnabled($"{{")`),
    (Language.c, `pointer == "a"s`, `pointer == "a"`),
    (Language.c, `isEnabled("beta", "a")`, `isEnabled("beta", 'a')`),
  )
  expect dead_ranges(language, ["if ({first}) \{ if (!({second})) live(); }"]) == ""
}

test "a string that may hold something else names no flag" {
  expect report(:c, ["isEnabled({each(`L "a"`, `PREFIX"a"`, `"a"_id`, `"a"svg`, `"a"s + b`)});"])
    .is_empty()
  expect report(:csharp, ["isEnabled({each(`$"a{b}"`, `$@"{b}a"`, `@"a" + b`)});"]).is_empty()
}

test "a test on a Rust tuple's field is found" {
  expect report(:rust, [`self.0.is_enabled("new");`])
    == [`1: unknown flag: "new" isn't in the register`]
}

test "a test is judged after a private field, a !, an index or a tuple's field" {
  expect report(:javascript, [
    "if (this.#flags.OFF) \{",
    "a();",
    "}",
    "if (!this.flags!.OFF && ok) b();",
    "if (flags[0].OFF || ok) c();",
    "if (flags[i++].OFF || ok) d();",
  ])
    == [
      "1: always false: this.#flags.OFF",
      "2: dead code: the condition on line 1 is always false",
      "4: simplify: !this.flags!.OFF && ok  ==>  ok",
      "5: simplify: flags[0].OFF || ok  ==>  ok",
      "6: simplify: flags[i++].OFF || ok  ==>  (flags[i++].OFF && false) || ok",
    ]

  expect report(:rust, [`if self.0.OFF || ok { a(); }`])
    == ["1: simplify: self.0.OFF || ok  ==>  ok"]
}

// Each language's receivers that only read.
table receivers_of(language: Language) -> Str {
  :c           => "flags[0]. all[i][j]-> this->all[i].flags."
  :csharp      => "flags!. flags[0]. this.all![i]!.flags."
  :go or :java => "flags[0]. s.all[i][j].flags."
  :javascript  => "this.#flags. this.flags!. flags[0]. this.#all![i]!.#flags. all['key'][0]."
  :rust        => "self.0. self.0.1. self.0[i].1.flags. flags[0]."
}

test "a test gets the same findings after any receiver as after a plain name" {
  language = each(Language.all)
  receiver = each(receivers_of(language).words().list())
  flag = each("ON", "OFF", "BETA", "STAGED", `isEnabled("new")`, "FLAG_off", "FLAG_beta")
  code = each(
    "if (X) \{\na();\n} else \{\nb();\n}",
    `if (!X && ON && a) {}`,
    `if (!(X && ON)) {}`,
    `if (X == false || f()) {}`,
    "if (X) \{\nif (!X) \{\na();\n} }",
    "if (X) \{\na = X; if (!X) \{\nb();\n} }",
    "if (!X) \{\nreturn;\n}\na();",
  )

  syntax = Syntax { prefixes: ["FLAG_"] }
  expect report(language, [code.replace("X", receiver + flag)], syntax)
      .map(entry => entry.replace(receiver, "plain."))
    == report(language, [code.replace("X", "plain.{flag}")], syntax)
}

test "a ! after a receiver doesn't hide it from a qualified call or prefix" {
  flag = each(`this.flags!.isOn("off")`, "this.flags!.off", `this.#flags.isOn("off")`)
  expect report(:javascript, ["if ({flag}) \{}"], Syntax {
    calls: ["flags.isOn"],
    prefixes: ["flags."],
  }) == ["1: always false: {flag}"]
}

test "what comes before a receiver isn't taken for a part of it" {
  expect report(:csharp, [`if (flags?[0].OFF == false) {}`]).is_empty()
  expect report(:javascript, ["if ({each("!", "typeof ", "a in ", "a, !")}[flags][0].OFF) \{}"])
    .is_empty()
  expect report(:c, ["if (a)", `(*flags).isEnabled("new");`])
    == [`2: unknown flag: "new" isn't in the register`]
}

test "a call that may not be made is a test, but is never simplified" {
  expect report(:javascript, [
    `if (flags.isEnabled?.("typo")) a();`,
    `if (flags.isEnabled?.("on") && ok) b();`,
    `if (app?.flags[0].isEnabled("on") && ok) c();`,
  ]) == [`1: unknown flag: "typo" isn't in the register`]
}

test "a test with a ?. in any place is only a use, or an unknown flag" {
  call = each(
    `isEnabled?.("NAME")`,
    `flags.isEnabled?.("NAME", user())`,
    `flags?.isEnabled?.("NAME")`,
    `flags?.isEnabled("NAME")`,
    `flags?.[0].isEnabled("NAME")`,
    `flags?.().isEnabled("NAME")`,
    `app?.#flags.isEnabled("NAME")`,
    `app?.flags!.isEnabled("NAME")`,
    `flags[user?.id].isEnabled("NAME")`,
    `flags(user?.id).isEnabled("NAME")`,
  )
  code = "if ({each("X", "!X && a", "X === false", "await X", "X && !X").replace("X", call)}) b()"
  expect report(:javascript, [code.replace("NAME", each("on", "off", "staged"))]).is_empty()
  expect report(:javascript, [code.replace("NAME", "new")])
    .has(`1: unknown flag: "new" isn't in the register`)

  var checker = new_checker()
  _ = checker.check("a.js", code.replace("NAME", "on"), :javascript)
  expect checker.finish("", is_complete: true)[0].ends_with("everywhere\ntested at a.js:1")
}

test "!await before a test is judged as it is with parentheses, and printed as it was written" {
  language = each(Language.csharp, Language.javascript)
  flag = each(
    "ON",
    "flags.OFF",
    "FLAG_on",
    "BETA",
    "STAGED",
    `isEnabled("new")`,
    `isEnabled("on", f())`,
    `isEnabled("off", n++)`,
    "flags?.ON",
    "ON.value",
  )

  syntax = Syntax { prefixes: ["FLAG_"] }
  (bare, enclosed) = ("!await {flag}", "!(await {flag})")
  for condition in [
    "X", "a && X", "X || a", "ON && X && a", "a && X && !a", "X && X", "X == a", "X && OFF",
  ] {
    code = "if ({condition}) \{\nreturn;\n} else \{\nif (X) \{\nb();\n}\n}\nc();"
    expect report(language, [code.replace("X", bare)], syntax)
      == report(language, [code.replace("X", enclosed)], syntax)
        .map(entry => entry.replace(enclosed, bare))
  }
}

test "an awaited test that stays keeps its own ! and parentheses" {
  operand = each("!await BETA", "!!await BETA", "!(await BETA)", "!await ON == a", "!await ON.a")
  expect report(:javascript, ["if (ON && {operand}) \{}"])
    == ["1: simplify: ON && {operand}  ==>  {operand}"]
}

test "each ! before an await counts" {
  count = each(0..4)
  condition = "{"!".repeat(count)}await ON"
  expect report(:javascript, ["if ({condition}) \{}"])
    == ["1: always {count % 2 == 0}: {condition}"]
}
