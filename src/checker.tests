import ./reports { dead_ranges, new_checker, report, shortened }

test "a settled flag kills one side of a branch" {
  expect report(:java, ["if (ON) \{", "a();", "} else \{", "b();", "c();", "}"])
    == ["1: always true: ON", "4-5: dead code: the condition on line 1 is always true"]

  expect report(:go, ["if x := f(); OFF && x \{", "a()", "} else \{", "b()", "}"])
    == ["1: always false: OFF && x", "2: dead code: the condition on line 1 is always false"]

  expect dead_ranges(:rust, ["while OFF \{", "a();", "}"]) == "2"
}

test "an arm that's always taken kills all the later ones" {
  code = ["if (a) \{", "} else if (ON) \{", "} else if (OFF) \{", "b();", "} else \{", "}", "c();"]
  expect dead_ranges(:csharp, code) == "3-6"
}

test "a simpler condition is suggested" {
  expect report(:c, ["if (ON && (a || OFF) && BETA) x();"])
    == ["1: simplify: ON && (a || OFF) && BETA  ==>  a && BETA"]
}

test "a decided condition that makes a call says so" {
  expect report(:c, ["if (save() && OFF) \{}"])
    == ["1: always false: save() && OFF (keep its calls and effects: save() && false)"]
}

test "what isn't settled gets no finding" {
  expect report(:c, ["if (BETA && !!(a)) x(); else y();", "while (true) z();"]).is_empty()
  expect report(:c, [`if (isEnabled("new")) x(); else y();`])
    == [`1: unknown flag: "new" isn't in the register`]
}

test "a range has columns if it shares a line with live code" {
  expect dead_ranges(:c, ["if (false) a(); b();"]) == "1:12-1:15"
  expect dead_ranges(:c, ["if (OFF) \{", "a();", "b(); } c();"]) == "2:1-3:4"
}

test "nothing more is reported inside dead code, except unknown flags" {
  expect report(:c, ["if (OFF) \{", `if (ON && isEnabled("new")) a(); else b();`, "}"]).size == 3
}

test "branches are found inside functions, callbacks and conditions" {
  expect dead_ranges(:javascript, ["class A \{ f() \{ g([() => \{ if (OFF)", "a()", "}]) } }"])
    == "2"
  expect dead_ranges(:javascript, ["if (xs.some(x => \{ if (OFF)", "a()", "})) b()"]) == "2"
  expect dead_ranges(:rust, ["let x = if ON \{ 1 } else \{", "2", "};"]) == "2"
}

test "both branches of an #if may open or close the same block" {
  opening = [
    "#if X",
    "if (OFF) \{",
    "#else",
    "if (a) \{",
    "#endif",
    "b();",
    "}",
    "if (OFF)",
    "c();",
  ]
  expect dead_ranges(:c, opening) == "9"
  closing = ["if (a) \{", "#if X", "}", "#else", "b(); if (ON) return; }", "c();", "#endif"]
  expect dead_ranges(:c, closing) == ""
  expect dead_ranges(:c, ["if (OFF) \{", "#if X", "#else", "} else \{", "#endif", "b();", "}"])
    == ""
}

test "a stray bracket in an #if 0 is ignored" {
  expect dead_ranges(:c, ["#if 0 /* for the editor */", "}", "#endif", "if (OFF)", "a();"]) == "5"
}

test "a block that defines a macro isn't dead" {
  expect dead_ranges(:c, ["if (OFF) \{", each("#define X 1", "# undef X"), "}"]) == ""
  expect dead_ranges(:c, ["if (OFF) \{", "#if X", "a();", "#endif", "}"]) == "2-4"
}

test "each test of an unknown flag is reported, wherever it stands" {
  code = each(
    "if (ON) return; x = NEW;",
    "if (OFF) \{ NEW; }",
    "f(() => a ? NEW : b);",
    `isEnabled("on", NEW);`,
    "if (OFF && NEW) \{}",
  )
  entries = report(:javascript, [code.replace("NEW", `flags.isEnabled("new", user)`)])
  expect entries.filter(entry => entry.contains("unknown flag"))
    == [`1: unknown flag: "new" isn't in the register`]
}

test "a test is found inside a string's interpolation, or with its name in backticks" {
  (language, code) = each(
    (Language.javascript, "x = `a $\{isEnabled('new') ? 1 : 2}`"),
    (Language.javascript, "isEnabled(`new`)"),
    (Language.go, "IsEnabled(`new`)"),
    (Language.csharp, `x = $"{IsEnabled("new")}";`),
  )
  expect report(language, [code]) == [`1: unknown flag: "new" isn't in the register`]
}

// Each of these puts code, which is CODE, inside other code.
fn wrappers_of(language: Language) -> List<Text> {
  match language {
    :javascript => [
      "`$\{CODE}`",
      "tag`a'$\{b} \\$\{ $\{CODE} //`",
      "`$\{CODE}$\{b}`",
      `f({ a: CODE })`,
    ]
    :csharp => [
      `$"{CODE}"`,
      `$"{{ {a,5} {CODE:#,##0} }}"`,
      `@$"\""{CODE}"`,
      `$"""a"b{CODE}"""`,
      `$$"""{ "a": {{CODE}} }"""`,
      "(a ? CODE : b)",
    ]
    :c | :go | :java | :rust => ["f(CODE)", "a[CODE]", `T{CODE}`]
  }
}

test "a test is found however it's nested in other code" (language: Language, picks: [u8?; 4]) {
  wrappers = wrappers_of(language)
  var code = `isEnabled("new")`
  for pick in picks {
    if pick is some(index) {
      code = wrappers[Int(index) % wrappers.size].replace("CODE", code)
    }
  }

  expect report(language, ["if (OFF) \{", "x = {code};", "}", "live();"]).last_items(2) == [
    "2: dead code: the condition on line 1 is always false",
    `2: unknown flag: "new" isn't in the register`,
  ]
}

test "a test on a Rust tuple's field is found" {
  expect report(:rust, [`self.0.is_enabled("new");`])
    == [`1: unknown flag: "new" isn't in the register`]
}

test "a flag's name is seen in a string with a prefix or a suffix" {
  expect report(:csharp, [
    `if (f.IsEnabled(@"typo")) A();`,
    `if (f.IsEnabled(@"off") || ok) B();`,
    `if (f.IsEnabled($"off{n}") || ok) C();`,
  ])
    == [
      `1: unknown flag: "typo" isn't in the register`,
      `2: simplify: f.IsEnabled(@"off") || ok  ==>  ok`,
    ]

  expect report(:rust, [
    `if is_enabled(r#"typo"#) { a(); }`,
    `if is_enabled(r"off") {`,
    "b();",
    "}",
  ])
    == [
      `1: unknown flag: "typo" isn't in the register`,
      `2: always false: is_enabled(r"off")`,
      "3: dead code: the condition on line 2 is always false",
    ]

  expect report(:c, [
    `if (isEnabled(L"wide")) a();`,
    `if (isEnabled(R"(raw)")) b();`,
    `if (isEnabled("off"sv) || ok) c();`,
  ])
    == [
      `1: unknown flag: "wide" isn't in the register`,
      `2: unknown flag: "raw" isn't in the register`,
      `3: simplify: isEnabled("off"sv) || ok  ==>  ok`,
    ]
}

// Each language's other ways to write "NAME".
table spellings_of(language: Language) -> Str {
  :c                          => `L"NAME" u"NAME" U"NAME" u8"NAME" R"(NAME)" LR"-(NAME)-" "NAME"s u8"NAME"sv R"(NAME)"s`
  :csharp                     => `@"NAME" $"NAME" $@"NAME" @$"NAME"`
  :rust                       => `r"NAME" r#"NAME"# r##"NAME"##`
  :go or :java or :javascript => ""
}

test "a flag gets the same findings in any kind of string as in plain quotes" {
  language = each(Language.c, Language.csharp, Language.rust)
  name = each("on", "off", "beta", "staged", "new", "", "(é)")
  (plain, spelled) =
    ("\"{name}\"", each(spellings_of(language).words().list()).replace("NAME", name))
  code = each(
    "if (isEnabled(X)) \{\na();\n} else \{\nb();\n}",
    `if (f() && !flags.isEnabled(X, user) || ON && a) {}`,
    `if (isEnabled(X) && a && isEnabled(PLAIN)) {}`,
    "if (isEnabled(X)) \{\nif (!isEnabled(X)) \{\na();\n} }",
    "if (isEnabled(PLAIN, u)) \{\nif (!isEnabled(X, u)) \{\na();\n} }",
    "if (STAGED) \{\na = isEnabled(X); if (!STAGED) \{\nb();\n} }",
    "if (isEnabled(PLAIN)) \{\ndisable(X); if (!isEnabled(PLAIN)) \{\na();\n} }",
    "if (isEnabled(X)) \{\ndisable(PLAIN); if (!isEnabled(X)) \{\na();\n} }",
  ).replace("PLAIN", plain)

  expect report(language, [code.replace("X", spelled)])
      .map(entry => shortened(entry.replace(spelled, plain)))
    == report(language, [code.replace("X", plain)])
}

test "strings that only look alike aren't taken to be equal" {
  (language, first, second) = each(
    (Language.csharp, `isEnabled("a\tb")`, `isEnabled(@"a\tb")`),
    (Language.csharp, `isEnabled("{{")`, `isEnabled($"{{")`),
    (Language.c, `pointer == "a"s`, `pointer == "a"`),
    (Language.c, `isEnabled("beta", "a")`, `isEnabled("beta", 'a')`),
  )
  expect dead_ranges(language, ["if ({first}) \{ if (!({second})) live(); }"]) == ""
}

test "a string that may hold something else names no flag" {
  expect report(:c, ["isEnabled({each(`L "a"`, `PREFIX"a"`, `"a"_id`, `"a"svg`, `"a"s + b`)});"])
    .is_empty()
  expect report(:csharp, ["isEnabled({each(`$"a{b}"`, `$@"{b}a"`, `@"a" + b`)});"]).is_empty()
}

test "a call that may not be made is a test, but is never simplified" {
  expect report(:javascript, [
    `if (flags.isEnabled?.("typo")) a();`,
    `if (flags.isEnabled?.("on") && ok) b();`,
    `if (app?.flags[0].isEnabled("on") && ok) c();`,
  ]) == [`1: unknown flag: "typo" isn't in the register`]
}

test "a test with a ?. in any place is only a use, or an unknown flag" {
  call = each(
    `isEnabled?.("NAME")`,
    `flags.isEnabled?.("NAME", user())`,
    `flags?.isEnabled?.("NAME")`,
    `flags?.isEnabled("NAME")`,
    `flags?.[0].isEnabled("NAME")`,
    `flags?.().isEnabled("NAME")`,
    `app?.#flags.isEnabled("NAME")`,
    `app?.flags!.isEnabled("NAME")`,
    `flags[user?.id].isEnabled("NAME")`,
    `flags(user?.id).isEnabled("NAME")`,
  )
  code = "if ({each("X", "!X && a", "X === false", "await X", "X && !X").replace("X", call)}) b()"
  expect report(:javascript, [code.replace("NAME", each("on", "off", "staged"))]).is_empty()
  expect report(:javascript, [code.replace("NAME", "new")])
    .has(`1: unknown flag: "new" isn't in the register`)

  var checker = new_checker()
  _ = checker.check("a.js", code.replace("NAME", "on"), :javascript)
  expect checker.finish("", is_complete: true)[0].ends_with("everywhere\ntested at a.js:1")
}

test "a test is judged after a private field, a !, an index or a tuple's field" {
  expect report(:javascript, [
    "if (this.#flags.OFF) \{",
    "a();",
    "}",
    "if (!this.flags!.OFF && ok) b();",
    "if (flags[0].OFF || ok) c();",
    "if (flags[i++].OFF || ok) d();",
  ])
    == [
      "1: always false: this.#flags.OFF",
      "2: dead code: the condition on line 1 is always false",
      "4: simplify: !this.flags!.OFF && ok  ==>  ok",
      "5: simplify: flags[0].OFF || ok  ==>  ok",
      "6: simplify: flags[i++].OFF || ok  ==>  (flags[i++].OFF && false) || ok",
    ]

  expect report(:rust, [`if self.0.OFF || ok { a(); }`])
    == ["1: simplify: self.0.OFF || ok  ==>  ok"]
}

// Each language's receivers that only read.
table receivers_of(language: Language) -> Str {
  :c           => "flags[0]. all[i][j]-> this->all[i].flags."
  :csharp      => "flags!. flags[0]. this.all![i]!.flags."
  :go or :java => "flags[0]. s.all[i][j].flags."
  :javascript  => "this.#flags. this.flags!. flags[0]. this.#all![i]!.#flags. all['key'][0]."
  :rust        => "self.0. self.0.1. self.0[i].1.flags. flags[0]."
}

test "a test gets the same findings after any receiver as after a plain name" {
  language = each(Language.all)
  receiver = each(receivers_of(language).words().list())
  flag = each("ON", "OFF", "BETA", "STAGED", `isEnabled("new")`, "FLAG_off", "FLAG_beta")
  code = each(
    "if (X) \{\na();\n} else \{\nb();\n}",
    `if (!X && ON && a) {}`,
    `if (!(X && ON)) {}`,
    `if (X == false || f()) {}`,
    "if (X) \{\nif (!X) \{\na();\n} }",
    "if (X) \{\na = X; if (!X) \{\nb();\n} }",
    "if (!X) \{\nreturn;\n}\na();",
  )

  syntax = Syntax { prefixes: ["FLAG_"] }
  expect report(language, [code.replace("X", receiver + flag)], syntax)
      .map(entry => entry.replace(receiver, "plain."))
    == report(language, [code.replace("X", "plain.{flag}")], syntax)
}

test "a ! after a receiver doesn't hide it from a qualified call or prefix" {
  flag = each(`this.flags!.isOn("off")`, "this.flags!.off", `this.#flags.isOn("off")`)
  expect report(:javascript, ["if ({flag}) \{}"], Syntax {
    calls: ["flags.isOn"],
    prefixes: ["flags."],
  }) == ["1: always false: {flag}"]
}

test "what comes before a receiver isn't taken for a part of it" {
  expect report(:csharp, [`if (flags?[0].OFF == false) {}`]).is_empty()
  expect report(:javascript, ["if ({each("!", "typeof ", "a in ", "a, !")}[flags][0].OFF) \{}"])
    .is_empty()
  expect report(:c, ["if (a)", `(*flags).isEnabled("new");`])
    == [`2: unknown flag: "new" isn't in the register`]
}

const warning = " (drops a call inside a flag test)"

test "a finding that drops a call inside a flag test says so" {
  expect report(:javascript, [
    `if (isEnabled("off", nextUser()) || ok) a();`,
    "if (getFlags().ON) b();",
    `if (save() && isEnabled("off", user.getId())) {`,
    "c();",
    "}",
    `if (isEnabled("on", user.id) && ready()) d();`,
  ])
    == [
      `1: simplify: isEnabled("off", nextUser()) || ok  ==>  ok` + warning,
      "2: always true: getFlags().ON" + warning,
      `3: always false: save() && isEnabled("off", user.getId()) (keep its calls and effects: save() && false)`
        + warning,
      "4: dead code: the condition on line 3 is always false",
      `6: simplify: isEnabled("on", user.id) && ready()  ==>  ready()`,
    ]
}

// Each language's ways to make a call.
table calls_of(language: Language) -> Str {
  :c          => `f(); a->f(b); (*f)(a); fs[0](); f<T>(a); f<g<T>>(); new T; T{a}; T<U>{a}; [&]{}(); a.operator+(b)`
  :csharp     => `F(); a?.F(); F<T>(a); f!(a); new T(); new(a); new T { A = 1 }; new a.T<U> {}; $"{F()}"; @default(a)`
  :go         => `f(); a.f(b); f[T](a); func() {}(); T{A: f()}; sizeof(a)`
  :java       => `f(); a.<T>f(b); new T(); new T<>(); () -> f()`
  :javascript => "f(); async(a); a.if(b); f?.(); f!(); f<T>(); (f)(); fs[0](); new T; this.#f(); t`a`; t`$\{a}`; `$\{f()}`; \{ a: f() }; sizeof(a)"
  :rust       => `f(); a.0.f(); f::<T>(); (a.f)(); m!(a); m![a]; m!{a}; default(); T::new()`
}

// What may look like a call, but isn't one.
table lookalikes_of(language: Language) -> Str {
  :c          => `(int)a; sizeof(a); static_cast<T>(a); {.a = 1}; [&](int a) {}; L"f()"; new int[2]`
  :csharp     => `(int)a; (int)(a); nameof(a); typeof(T); default(T); new { A = 1 }; new[] { 1 }; $"{(a)}"`
  :go         => `T{A: 1}; func(a T) {}; []T{a}`
  :java       => `(T)(a); T::new; new int[] {1}; (a) -> a`
  :javascript => "this.#a; a!; `f()`; `$\{(a)}`; \{ a: b?.c }; typeof (a); (a) => a; async (a) => a; function (a) \{ return (a) }; a as T"
  :rust       => `T { a }; &(a, b); |a| (a); r"f()"; a.0`
}

test "a dropped test is warned of exactly if there's a call in it" {
  (language, is_call) = (each(Language.all), each(true, false))
  choices = if is_call {
    Text(calls_of(language))
  } else {
    "(a); !(a); a > (b); a[(b)]; \"f()\"; {lookalikes_of(language)}"
  }

  flag = each(`isEnabled("on", CODE)`, `isEnabled("off", a, CODE, b)`, "flags[CODE].ON")
    .replace("CODE", each(choices.split(';').list()).trim())

  entries =
    report(language, ["if ({each("X", "!X && a", "X == false || X").replace("X", flag)}) \{}"])
  is_optional = flag.starts_with("flags") and flag.contains("?.")
  expect entries.map(entry => entry.count(warning))
    == if is_optional { [] } else if is_call { [1] } else { [0] }
}

test "a call that stays, or that could never have run, needs no warning" {
  (code, warns) = each(
    ("if (OFF && X) \{}", false),
    ("if (a && !a && X) \{}", false),
    ("if ((f() || ON) || X) \{}", false),
    ("if (a) \{ if (a || X) \{} }", false),
    ("if (a) \{} else if (a && X) \{}", false),
    (`if (isEnabled("on", f(), i++) && a) {}`, false),
    ("if (a && X) \{}", true),
    ("if (X && OFF) \{}", true),
    ("if (OFF && X || X) \{}", true),
    ("if (a) \{ if (a && X) \{} }", true),
    ("while (await X) \{}", true),
  )
  entries = report(:javascript, [code.replace("X", `isEnabled("on", f())`)])
  expect entries.map(entry => entry.ends_with(warning)) == [warns]
}

// Each language's arguments that count as assigning.
table outputs_of(language: Language) -> Str {
  :c                   => "&v; &s->v; &vs[0]; & v; &(v)"
  :csharp              => "out v; ref v; out var v; out _; ref *p; ref @v; result: out v"
  :go                  => "&v; &s.v; &vs[0]"
  :java or :javascript => "v += 2"
  :rust                => "&mut v; &mut *v; & mut self.v"
}

// What may look like one of those, but is only read.
table inputs_of(language: Language) -> Str {
  :c                   => `v & m; (v) & m; v && m; out; ref->v; *v; {v, &m}; [v, &m] {}`
  :csharp              => "v & m; in v; &v; @out; @ref; outer; name: v"
  :go                  => `v & m; v &^ m; out; ref; T{V: &v}`
  :java or :javascript => "v & m; out; ref"
  :rust                => "&v; &mutable; &*v; v & m; out"
}

test "an argument that hands over a variable gets the findings of one that assigns" {
  language = each(Language.all)
  (argument, plain) = (each(outputs_of(language).split(';').list()).trim(), "q = 2")
  flag = each(
    `isEnabled("on", ARG)`,
    `isEnabled("off", user, ARG, 1)`,
    `isEnabled("on", parse(ARG))`,
    `load(ARG).isEnabled("off")`,
    `isEnabled("beta", ARG)`,
    `isEnabled("staged", ARG)`,
    `isEnabled("new", ARG)`,
  )

  code = [
    `if (X && a) {}`,
    `if (!X == false || X) {}`,
    `if (X && OFF) {}`,
    "if (!a) \{ if (X) \{\n} else if (a) \{\nb();\n} }",
  ].join("\n").replace("X", flag)

  expect report(language, [code.replace("ARG", argument)])
    == report(language, [code.replace("ARG", plain)]).map(entry => entry.replace(plain, argument))
}

test "an argument that only looks like one goes with its test" {
  language = each(Language.all)
  argument = each(inputs_of(language).split(';').list()).trim()
  flag = each(`isEnabled("on", ARG)`, `!isEnabled("off", user, ARG, 1)`).replace("ARG", argument)
  expect report(language, ["if ({flag} && a) \{}"]).map(entry => entry.ends_with("==>  a"))
    == [true]
}

test "a rollout test with such an argument still only asks" {
  (language, argument) = each((Language.c, "v & m"), (Language.go, "v & m"), (Language.rust, "&v"))
  code = "if (a) \{ if (isEnabled(\"beta\", {argument})) \{} else if (!a) \{\nb();\n} }"
  expect dead_ranges(language, [code]) == "2"
}

test "an address that's no argument has no effect" {
  expect report(:c, [`if (&a == b && (&c == d) && OFF) {}`])
    == ["1: always false: &a == b && (&c == d) && OFF"]
}

test "!await before a test is judged as it is with parentheses, and printed as it was written" {
  language = each(Language.csharp, Language.javascript)
  flag = each(
    "ON",
    "flags.OFF",
    "FLAG_on",
    "BETA",
    "STAGED",
    `isEnabled("new")`,
    `isEnabled("on", f())`,
    `isEnabled("off", n++)`,
    "flags?.ON",
    "ON.value",
  )

  syntax = Syntax { prefixes: ["FLAG_"] }
  (bare, enclosed) = ("!await {flag}", "!(await {flag})")
  for condition in [
    "X", "a && X", "X || a", "ON && X && a", "a && X && !a", "X && X", "X == a", "X && OFF",
  ] {
    code = "if ({condition}) \{\nreturn;\n} else \{\nif (X) \{\nb();\n}\n}\nc();"
    expect report(language, [code.replace("X", bare)], syntax)
      == report(language, [code.replace("X", enclosed)], syntax)
        .map(entry => entry.replace(enclosed, bare))
  }
}

test "an awaited test that stays keeps its own ! and parentheses" {
  operand = each("!await BETA", "!!await BETA", "!(await BETA)", "!await ON == a", "!await ON.a")
  expect report(:javascript, ["if (ON && {operand}) \{}"])
    == ["1: simplify: ON && {operand}  ==>  {operand}"]
}

test "each ! before an await counts" {
  count = each(0..4)
  condition = "{"!".repeat(count)}await ON"
  expect report(:javascript, ["if ({condition}) \{}"])
    == ["1: always {count % 2 == 0}: {condition}"]
}
