import ./reports { dead_ranges, report }

test "a settled flag kills one side of a branch" {
  expect report(:java, ["if (ON) \{", "a();", "} else \{", "b();", "c();", "}"])
    == ["1: always true: ON", "4-5: dead code: the condition on line 1 is always true"]

  expect report(:go, ["if x := f(); OFF && x \{", "a()", "} else \{", "b()", "}"])
    == ["1: always false: OFF && x", "2: dead code: the condition on line 1 is always false"]

  expect dead_ranges(:rust, ["while OFF \{", "a();", "}"]) == "2"
}

test "an arm that's always taken kills all the later ones" {
  code = ["if (a) \{", "} else if (ON) \{", "} else if (OFF) \{", "b();", "} else \{", "}", "c();"]
  expect dead_ranges(:csharp, code) == "3-6"
}

test "a simpler condition is suggested" {
  expect report(:c, ["if (ON && (a || OFF) && BETA) x();"])
    == ["1: simplify: ON && (a || OFF) && BETA  ==>  a && BETA"]
}

test "a decided condition that makes a call says so" {
  expect report(:c, ["if (save() && OFF) \{}"])
    == ["1: always false: save() && OFF (keep its calls and effects: save() && false)"]
}

test "what isn't settled gets no finding" {
  expect report(:c, ["if (BETA && !!(a)) x(); else y();", "while (true) z();"]).is_empty()
  expect report(:c, [`if (isEnabled("new")) x(); else y();`])
    == [`1: unknown flag: "new" isn't in the register`]
}

test "a range has columns if it shares a line with live code" {
  expect dead_ranges(:c, ["if (false) a(); b();"]) == "1:12-1:15"
  expect dead_ranges(:c, ["if (OFF) \{", "a();", "b(); } c();"]) == "2:1-3:4"
}

test "nothing more is reported inside dead code, except unknown flags" {
  expect report(:c, ["if (OFF) \{", `if (ON && isEnabled("new")) a(); else b();`, "}"]).size == 3
}

test "branches are found inside functions, callbacks and conditions" {
  expect dead_ranges(:javascript, ["class A \{ f() \{ g([() => \{ if (OFF)", "a()", "}]) } }"])
    == "2"
  expect dead_ranges(:javascript, ["if (xs.some(x => \{ if (OFF)", "a()", "})) b()"]) == "2"
  expect dead_ranges(:rust, ["let x = if ON \{ 1 } else \{", "2", "};"]) == "2"
}

test "both branches of an #if may open or close the same block" {
  opening = [
    "#if X",
    "if (OFF) \{",
    "#else",
    "if (a) \{",
    "#endif",
    "b();",
    "}",
    "if (OFF)",
    "c();",
  ]
  expect dead_ranges(:c, opening) == "9"
  closing = ["if (a) \{", "#if X", "}", "#else", "b(); if (ON) return; }", "c();", "#endif"]
  expect dead_ranges(:c, closing) == ""
  expect dead_ranges(:c, ["if (OFF) \{", "#if X", "#else", "} else \{", "#endif", "b();", "}"])
    == ""
}

test "a stray bracket in an #if 0 is ignored" {
  expect dead_ranges(:c, ["#if 0 /* for the editor */", "}", "#endif", "if (OFF)", "a();"]) == "5"
}

test "a block that defines a macro isn't dead" {
  expect dead_ranges(:c, ["if (OFF) \{", each("#define X 1", "# undef X"), "}"]) == ""
  expect dead_ranges(:c, ["if (OFF) \{", "#if X", "a();", "#endif", "}"]) == "2-4"
}

test "each test of an unknown flag is reported, wherever it stands" {
  code = each(
    "if (ON) return; x = NEW;",
    "if (OFF) \{ NEW; }",
    "f(() => a ? NEW : b);",
    `isEnabled("on", NEW);`,
    "if (OFF && NEW) \{}",
  )
  entries = report(:javascript, [code.replace("NEW", `flags.isEnabled("new", user)`)])
  expect entries.filter(entry => entry.contains("unknown flag"))
    == [`1: unknown flag: "new" isn't in the register`]
}

test "a test is found inside a string's interpolation, or with its name in backticks" {
  (language, code) = each(
    (Language.javascript, "x = `a $\{isEnabled('new') ? 1 : 2}`"),
    (Language.javascript, "isEnabled(`new`)"),
    (Language.go, "IsEnabled(`new`)"),
    (Language.csharp, `x = $"{IsEnabled("new")}";`),
  )
  expect report(language, [code]) == [`1: unknown flag: "new" isn't in the register`]
}

// Each of these puts code, which is CODE, inside other code.
fn wrappers_of(language: Language) -> List<Text> {
  match language {
    :javascript => [
      "`$\{CODE}`",
      "tag`a'$\{b} \\$\{ $\{CODE} //`",
      "`$\{CODE}$\{b}`",
      `f({ a: CODE })`,
    ]
    :csharp => [
      `$"{CODE}"`,
      `$"{{ {a,5} {CODE:#,##0} }}"`,
      `@$"\""{CODE}"`,
      `$"""a"b{CODE}"""`,
      `$$"""{ "a": {{CODE}} }"""`,
      "(a ? CODE : b)",
    ]
    :c | :go | :java | :rust => ["f(CODE)", "a[CODE]", `T{CODE}`]
  }
}

test "a test is found however it's nested in other code" (language: Language, picks: [u8?; 4]) {
  wrappers = wrappers_of(language)
  var code = `isEnabled("new")`
  for pick in picks {
    if pick is some(index) {
      code = wrappers[Int(index) % wrappers.size].replace("CODE", code)
    }
  }

  expect report(language, ["if (OFF) \{", "x = {code};", "}", "live();"]).last_items(2) == [
    "2: dead code: the condition on line 1 is always false",
    `2: unknown flag: "new" isn't in the register`,
  ]
}

const warning = " (drops a call inside a flag test)"

test "a finding that drops a call inside a flag test says so" {
  expect report(:javascript, [
    `if (isEnabled("off", nextUser()) || ok) a();`,
    "if (getFlags().ON) b();",
    `if (save() && isEnabled("off", user.getId())) {`,
    "c();",
    "}",
    `if (isEnabled("on", user.id) && ready()) d();`,
  ])
    == [
      `1: simplify: isEnabled("off", nextUser()) || ok  ==>  ok` + warning,
      "2: always true: getFlags().ON" + warning,
      `3: always false: save() && isEnabled("off", user.getId()) (keep its calls and effects: save() && false)`
        + warning,
      "4: dead code: the condition on line 3 is always false",
      `6: simplify: isEnabled("on", user.id) && ready()  ==>  ready()`,
    ]
}

// Each language's ways to make a call.
table calls_of(language: Language) -> Str {
  :c          => `f(); a->f(b); (*f)(a); fs[0](); f<T>(a); f<g<T>>(); new T; T{a}; T<U>{a}; [&]{}(); a.operator+(b)`
  :csharp     => `F(); a?.F(); F<T>(a); f!(a); new T(); new(a); new T { A = 1 }; new a.T<U> {}; $"{F()}"; @default(a)`
  :go         => `f(); a.f(b); f[T](a); func() {}(); T{A: f()}; sizeof(a)`
  :java       => `f(); a.<T>f(b); new T(); new T<>(); () -> f()`
  :javascript => "f(); async(a); a.if(b); f?.(); f!(); f<T>(); (f)(); fs[0](); new T; this.#f(); t`a`; t`$\{a}`; `$\{f()}`; \{ a: f() }; sizeof(a)"
  :rust       => `f(); a.0.f(); f::<T>(); (a.f)(); m!(a); m![a]; m!{a}; default(); T::new()`
}

// What may look like a call, but isn't one.
table lookalikes_of(language: Language) -> Str {
  :c          => `(int)a; sizeof(a); static_cast<T>(a); {.a = 1}; [&](int a) {}; L"f()"; new int[2]`
  :csharp     => `(int)a; (int)(a); nameof(a); typeof(T); default(T); new { A = 1 }; new[] { 1 }; $"{(a)}"`
  :go         => `T{A: 1}; func(a T) {}; []T{a}`
  :java       => `(T)(a); T::new; new int[] {1}; (a) -> a`
  :javascript => "this.#a; a!; `f()`; `$\{(a)}`; \{ a: b?.c }; typeof (a); (a) => a; async (a) => a; function (a) \{ return (a) }; a as T"
  :rust       => `T { a }; &(a, b); |a| (a); r"f()"; a.0`
}

test "a dropped test is warned of exactly if there's a call in it" {
  (language, is_call) = (each(Language.all), each(true, false))
  choices = if is_call {
    Text(calls_of(language))
  } else {
    "(a); !(a); a > (b); a[(b)]; \"f()\"; {lookalikes_of(language)}"
  }

  flag = each(`isEnabled("on", CODE)`, `isEnabled("off", a, CODE, b)`, "flags[CODE].ON")
    .replace("CODE", each(choices.split(';').list()).trim())

  entries =
    report(language, ["if ({each("X", "!X && a", "X == false || X").replace("X", flag)}) \{}"])
  is_optional = flag.starts_with("flags") and flag.contains("?.")
  expect entries.map(entry => entry.count(warning))
    == if is_optional { [] } else if is_call { [1] } else { [0] }
}

test "a call that stays, or that could never have run, needs no warning" {
  (code, warns) = each(
    ("if (OFF && X) \{}", false),
    ("if (a && !a && X) \{}", false),
    ("if ((f() || ON) || X) \{}", false),
    ("if (a) \{ if (a || X) \{} }", false),
    ("if (a) \{} else if (a && X) \{}", false),
    (`if (isEnabled("on", f(), i++) && a) {}`, false),
    ("if (a && X) \{}", true),
    ("if (X && OFF) \{}", true),
    ("if (OFF && X || X) \{}", true),
    ("if (a) \{ if (a && X) \{} }", true),
    ("while (await X) \{}", true),
  )
  entries = report(:javascript, [code.replace("X", `isEnabled("on", f())`)])
  expect entries.map(entry => entry.ends_with(warning)) == [warns]
}

// Each language's arguments that count as assigning.
table outputs_of(language: Language) -> Str {
  :c                   => "&v; &s->v; &vs[0]; & v; &(v)"
  :csharp              => "out v; ref v; out var v; out _; ref *p; ref @v; result: out v"
  :go                  => "&v; &s.v; &vs[0]"
  :java or :javascript => "v += 2"
  :rust                => "&mut v; &mut *v; & mut self.v"
}

// What may look like one of those, but is only read.
table inputs_of(language: Language) -> Str {
  :c                   => `v & m; (v) & m; v && m; out; ref->v; *v; {v, &m}; [v, &m] {}`
  :csharp              => "v & m; in v; &v; @out; @ref; outer; name: v"
  :go                  => `v & m; v &^ m; out; ref; T{V: &v}`
  :java or :javascript => "v & m; out; ref"
  :rust                => "&v; &mutable; &*v; v & m; out"
}

test "an argument that hands over a variable gets the findings of one that assigns" {
  language = each(Language.all)
  (argument, plain) = (each(outputs_of(language).split(';').list()).trim(), "q = 2")
  flag = each(
    `isEnabled("on", ARG)`,
    `isEnabled("off", user, ARG, 1)`,
    `isEnabled("on", parse(ARG))`,
    `load(ARG).isEnabled("off")`,
    `isEnabled("beta", ARG)`,
    `isEnabled("staged", ARG)`,
    `isEnabled("new", ARG)`,
  )

  code = [
    `if (X && a) {}`,
    `if (!X == false || X) {}`,
    `if (X && OFF) {}`,
    "if (!a) \{ if (X) \{\n} else if (a) \{\nb();\n} }",
  ].join("\n").replace("X", flag)

  expect report(language, [code.replace("ARG", argument)])
    == report(language, [code.replace("ARG", plain)]).map(entry => entry.replace(plain, argument))
}

test "an argument that only looks like one goes with its test" {
  language = each(Language.all)
  argument = each(inputs_of(language).split(';').list()).trim()
  flag = each(`isEnabled("on", ARG)`, `!isEnabled("off", user, ARG, 1)`).replace("ARG", argument)
  expect report(language, ["if ({flag} && a) \{}"]).map(entry => entry.ends_with("==>  a"))
    == [true]
}

test "a rollout test with such an argument still only asks" {
  (language, argument) = each((Language.c, "v & m"), (Language.go, "v & m"), (Language.rust, "&v"))
  code = "if (a) \{ if (isEnabled(\"beta\", {argument})) \{} else if (!a) \{\nb();\n} }"
  expect dead_ranges(language, [code]) == "2"
}

test "an address that's no argument has no effect" {
  expect report(:c, [`if (&a == b && (&c == d) && OFF) {}`])
    == ["1: always false: &a == b && (&c == d) && OFF"]
}
