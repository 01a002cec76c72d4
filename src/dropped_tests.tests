// Tests what goes with a settled test that's dropped: a call is warned of, and an assignment stays.
import ./language { Language }
import ./reports { dead_ranges, report }

const warning = " (drops a call inside a flag test)"

test "a finding that drops a call inside a flag test says so" {
  expect report(:javascript, [
    `if (isEnabled("off", nextUser()) || ok) a();`,
    "if (getFlags().ON) b();",
    `if (save() && isEnabled("off", user.getId())) {`,
    "c();",
    "}",
    `if (isEnabled("on", user.id) && ready()) d();`,
  ])
    == [
      `1: simplify: isEnabled("off", nextUser()) || ok  ==>  ok` + warning,
      "2: always true: getFlags().ON" + warning,
      `3: always false: save() && isEnabled("off", user.getId()) (keep its calls and effects: save() && false)`
        + warning,
      "4: dead code: the condition on line 3 is always false",
      `6: simplify: isEnabled("on", user.id) && ready()  ==>  ready()`,
    ]
}

// Each language's ways to make a call.
table calls_of(language: Language) -> Str {
  :c          => `f(); a->f(b); (*f)(a); fs[0](); f<T>(a); f<g<T>>(); new T; T{a}; T<U>{a}; [&]{}(); a.operator+(b)`
  :csharp     => `F(); a?.F(); F<T>(a); f!(a); new T(); new(a); new T { A = 1 }; new a.T<U> {}; $"{F()}"; @default(a)`
  :go         => `f(); a.f(b); f[T](a); func() {}(); T{A: f()}; sizeof(a)`
  :java       => `f(); a.<T>f(b); new T(); new T<>(); () -> f()`
  :javascript => "f(); async(a); a.if(b); f?.(); f!(); f<T>(); (f)(); fs[0](); new T; this.#f(); t`a`; t`$\{a}`; `$\{f()}`; \{ a: f() }; sizeof(a)"
  :rust       => `f(); a.0.f(); f::<T>(); (a.f)(); m!(a); m![a]; m!{a}; default(); T::new()`
}

// What may look like a call, but isn't one.
table lookalikes_of(language: Language) -> Str {
  :c          => `(int)a; sizeof(a); static_cast<T>(a); {.a = 1}; [&](int a) {}; L"f()"; new int[2]`
  :csharp     => `(int)a; (int)(a); nameof(a); typeof(T); default(T); new { A = 1 }; new[] { 1 }; $"{(a)}"`
  :go         => `T{A: 1}; func(a T) {}; []T{a}`
  :java       => `(T)(a); T::new; new int[] {1}; (a) -> a`
  :javascript => "this.#a; a!; `f()`; `$\{(a)}`; \{ a: b?.c }; typeof (a); (a) => a; async (a) => a; function (a) \{ return (a) }; a as T"
  :rust       => `T { a }; &(a, b); |a| (a); r"f()"; a.0`
}

test "a dropped test is warned of exactly if there's a call in it" {
  (language, is_call) = (each(Language.all), each(true, false))
  choices = if is_call {
    Text(calls_of(language))
  } else {
    "(a); !(a); a > (b); a[(b)]; \"f()\"; {lookalikes_of(language)}"
  }

  flag = each(`isEnabled("on", CODE)`, `isEnabled("off", a, CODE, b)`, "flags[CODE].ON")
    .replace("CODE", each(choices.split(';').list()).trim())

  entries =
    report(language, ["if ({each("X", "!X && a", "X == false || X").replace("X", flag)}) \{}"])
  is_optional = flag.starts_with("flags") and flag.contains("?.")
  expect entries.map(entry => entry.count(warning))
    == if is_optional { [] } else if is_call { [1] } else { [0] }
}

test "a call that stays, or that could never have run, needs no warning" {
  (code, warns) = each(
    ("if (OFF && X) \{}", false),
    ("if (a && !a && X) \{}", false),
    ("if ((f() || ON) || X) \{}", false),
    ("if (a) \{ if (a || X) \{} }", false),
    ("if (a) \{} else if (a && X) \{}", false),
    (`if (isEnabled("on", f(), i++) && a) {}`, false),
    ("if (a && X) \{}", true),
    ("if (X && OFF) \{}", true),
    ("if (OFF && X || X) \{}", true),
    ("if (a) \{ if (a && X) \{} }", true),
    ("while (await X) \{}", true),
  )
  entries = report(:javascript, [code.replace("X", `isEnabled("on", f())`)])
  expect entries.map(entry => entry.ends_with(warning)) == [warns]
}

// Each language's arguments that count as assigning.
table outputs_of(language: Language) -> Str {
  :c                   => "&v; &s->v; &vs[0]; & v; &(v)"
  :csharp              => "out v; ref v; out var v; out _; ref *p; ref @v; result: out v"
  :go                  => "&v; &s.v; &vs[0]"
  :java or :javascript => "v += 2"
  :rust                => "&mut v; &mut *v; & mut self.v"
}

// What may look like one of those, but is only read.
table inputs_of(language: Language) -> Str {
  :c                   => `v & m; (v) & m; v && m; out; ref->v; *v; {v, &m}; [v, &m] {}`
  :csharp              => "v & m; in v; &v; @out; @ref; outer; name: v"
  :go                  => `v & m; v &^ m; out; ref; T{V: &v}`
  :java or :javascript => "v & m; out; ref"
  :rust                => "&v; &mutable; &*v; v & m; out"
}

test "an argument that hands over a variable gets the findings of one that assigns" {
  language = each(Language.all)
  (argument, plain) = (each(outputs_of(language).split(';').list()).trim(), "q = 2")
  flag = each(
    `isEnabled("on", ARG)`,
    `isEnabled("off", user, ARG, 1)`,
    `isEnabled("on", parse(ARG))`,
    `load(ARG).isEnabled("off")`,
    `isEnabled("beta", ARG)`,
    `isEnabled("staged", ARG)`,
    `isEnabled("new", ARG)`,
  )

  code = [
    `if (X && a) {}`,
    `if (!X == false || X) {}`,
    `if (X && OFF) {}`,
    "if (!a) \{ if (X) \{\n} else if (a) \{\nb();\n} }",
  ].join("\n").replace("X", flag)

  expect report(language, [code.replace("ARG", argument)])
    == report(language, [code.replace("ARG", plain)]).map(entry => entry.replace(plain, argument))
}

test "an argument that only looks like one goes with its test" {
  language = each(Language.all)
  argument = each(inputs_of(language).split(';').list()).trim()
  flag = each(`isEnabled("on", ARG)`, `!isEnabled("off", user, ARG, 1)`).replace("ARG", argument)
  expect report(language, ["if ({flag} && a) \{}"]).map(entry => entry.ends_with("==>  a"))
    == [true]
}

test "a rollout test with such an argument still only asks" {
  (language, argument) = each((Language.c, "v & m"), (Language.go, "v & m"), (Language.rust, "&v"))
  code = "if (a) \{ if (isEnabled(\"beta\", {argument})) \{} else if (!a) \{\nb();\n} }"
  expect dead_ranges(language, [code]) == "2"
}

test "an address that's no argument has no effect" {
  expect report(:c, [`if (&a == b && (&c == d) && OFF) {}`])
    == ["1: always false: &a == b && (&c == d) && OFF"]
}
