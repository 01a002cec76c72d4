// Tests how long what a block implies is remembered, which is longest for a steady flag.
import ./flag_tests { Syntax }
import ./language { Language }
import ./reports { dead_ranges, report }

test "enclosing blocks and earlier arms decide a condition" {
  expect dead_ranges(:c, ["if (BETA) \{ if (!BETA)", "b();", "}"]) == "2"
  expect dead_ranges(:c, ["if (STAGED) \{ a(); if (!STAGED)", "b();", "}"]) == "2"
  expect dead_ranges(:c, ["if (BETA) a(); else if (BETA)", "b();"]) == "2"
  expect dead_ranges(:c, ["if (a && b) x(); else if (a) \{ if (b)", "y();", "}"]) == "2"
  expect report(:c, ["if (a || BETA) \{ if (!a) \{ if (BETA && c) x(); } }"])
    == ["1: simplify: BETA && c  ==>  c"]
}

test "a fact is dropped once something may have changed it" {
  expect report(:c, ["if (a) \{ {each("a = 0;", "f();", "*p = 0;")} if (!a) x(); }"]).is_empty()
  expect report(:c, ["if (a) \{} else if (f()) \{} else if (a) x();"]).is_empty()
  expect report(:c, [`if (STAGED) { disable("staged"); if (!STAGED) x(); }`]).is_empty()
  expect report(:go, [`if a { if a := f(); !a { x() } }`]).is_empty()
  expect report(:c, [`if (a) { while (a) { f(); } }`, "if (a) \{} if (!a) x();"]).is_empty()
  expect report(:java, [
    `if (isEnabled("staged", u)) { for (X x : xs) { if (!isEnabled("staged", u)) a(); u = x; } }`,
  ]).is_empty()
}

test "a flag in rollout may change its answer whenever code runs, since the user may change" {
  flag = each(`flags.isEnabled("beta", currentUser)`, "BETA")
  expect report(:javascript, ["if (!{flag}) \{ logIn(); if ({flag}) \{ showBeta(); } }"]).is_empty()
  expect report(:javascript, ["if (!{flag} && logIn() && {flag}) showBeta();"]).is_empty()
  expect report(:javascript, ["if ({flag}) \{} else if (logIn()) \{} else if ({flag}) showBeta();"])
    .is_empty()
}

test "so may a flag that isn't in the register" {
  expect dead_ranges(:c, [`if (isEnabled("new")) { a(); if (!isEnabled("new")) b(); }`]) == ""
}

test "what's known of a steady flag reaches into blocks that run in place" {
  opener =
    each("\{", "for (x of xs) \{", "for (i = 0; i < n; i++) \{", "switch (x) \{ case 1:", "try \{")
  expect dead_ranges(:javascript, ["if (STAGED) \{ {opener} if (!STAGED)", "a()", "} }"]) == "2"
}

test "what's known of a steady flag reaches through several headers that run in place" {
  inner = each("foreach (var y in x)", "lock (x)", "switch (x)", "try")
  expect dead_ranges(:csharp, [
    "if (STAGED) \{ foreach (var x in xs) {inner} \{ if (!STAGED)",
    "a();",
    "} }",
  ]) == "2"
}

test "the semicolons in a Go loop's header don't end it" {
  expect dead_ranges(:go, ["if STAGED \{ for i := 0; i < 2; i++ \{ if !STAGED \{", "a()", "} } }"])
    == "2"
}

test "a semicolon after a Go loop isn't part of its header" {
  expect dead_ranges(:go, ["if STAGED \{ for i := 0; i < 2; i++ \{ if !STAGED \{", "a()", "} }; }"])
    == "2"
}

test "what's known of a steady flag doesn't reach code that may run much later" {
  opener = each("f = () => \{", "function f() \{", "while (x) \{", "for (;;) \{", "do \{")
  expect report(:javascript, ["if (STAGED) \{ {opener} if (!STAGED) a() } }"]).is_empty()
  expect report(:c, ["if (STAGED) \{ for (;;) if (!STAGED) break; }"]).is_empty()
}

test "a steady flag can be switched late in a loop's body without braces" {
  expect report(:javascript, [
    `if (STAGED) { for (x of xs) try { if (!STAGED) live(); f() }`,
    `catch (e) { disable("staged") } }`,
  ]).is_empty()
}

// Each language's ways to change X, or to let other code do so.
table changes_of(language: Language) -> Str {
  :c          => `X = f(); X |= 1; X++; --X; (X) = 1; ++(X); f(&X); f(a, &(X)); f((void *)&X); p = &X; in >> X; std::tie(X, a) = f(); bool& r = X; auto& r{X}; (a ? b : X) = 1; [&X] {}(); isEnabled("beta", &X); isEnabled("beta", (T *)&X)`
  :csharp     => "X = F(); X ^= true; X++; F(out X); F(a, ref X); F(b: out X); (a, X) = F(); (X, (a, b)) = F(); ref bool r = ref X; F(&X); X! = a"
  :go         => `X = f(); X++; X, err = f(); a, X, b = f(); (X), a = f(); f(&X); p := &X; p = T{&X}; for X, a = range m {}; select { case X, ok = <-c: }`
  :java       => "X = f(); X &= a; X++; ++X; (X) = a"
  :javascript => `X = f(); X ||= a; X++; --X; delete X; delete (X); [X] = f(); [a, ...X] = f(); ({ a: X } = f()); ({ a: [X, b] } = f()); (X as any) = 1; X!++; for (X of xs) {}; for (X in o) {}`
  :rust       => "X = f(); X |= a; f(&mut X); f(&raw mut X); let r = &mut (X); (X, a) = f(); [a, X] = f()"
}

// What may look like a change of X, but only reads it.
table reads_of(language: Language) -> Str {
  :c          => "a = X; f(X); f(X, a); a = b & X; a = f() & X; a = b && X; a = b > X; a[X] = 1; out << X"
  :csharp     => "a = X; F(X); F(X, out a); a = b & X; (a, b) = (X, c); a[X] = 1"
  :go         => "a = X; f(X); f(X, &a); a, b = X, c; a = b & X; m[X], a = f()"
  :java       => "a = X; f(X); a = b & X; a = b ? X : c"
  :javascript => `a = X; f(X); [a, b] = [X, c]; ({ a = X } = f()); delete a[X]; for (a of X) {}`
  :rust       => "a = X; f(X); f(&X); let mut a = X; (a, b) = (X, c)"
}

// The ways to ask for the flag "staged".
const steady_tests: [Str] = ["STAGED", "FLAG_staged", "flags.staged"]

// Says whether the second test is decided by the first, when the statement comes between them.
fn is_decided_after(language: Language, test: Str, statement: Str) -> Bool {
  syntax = Syntax { prefixes: ["FLAG_", "flags."] }
  code = ["if (!{test}) \{", "{statement};", "if ({test}) \{", "live();", "} }"]
  report(language, code, syntax).any(entry => entry.contains("dead code"))
}

test "no code is called dead after a steady flag is changed, however either is spelled" {
  language = each(Language.all)
  change = each(changes_of(language).split(';').list()).trim()

  // It changes another name.
  expect is_decided_after(language, "FLAG_staged", "run(\{ {change}; })")
  for place in ["FLAG_staged", "flags.staged", "app.flags.staged", "get(a)[0].FLAG_staged"] {
    for form in ["CODE", "if (a) \{ CODE; }", "run(\{ CODE; })"] {
      statement = form.replace("CODE", change.replace("X", place))
      for test in steady_tests { expect not is_decided_after(language, test, statement) }
    }
  }
}

test "nor after any other code names it" {
  statement = each(
    `set_flag("staged", 1)`,
    `set_flag("FLAG_staged", 1)`,
    "SET_FLAG(staged, 1)",
    "FLAG_staged.set(1)",
    "++(a, b).FLAG_staged",
    "\{\n#undef FLAG_staged\n}",
  )
  expect not is_decided_after(:c, each(steady_tests), statement)
}

test "a steady flag keeps its answer while code only reads it, or changes another flag" {
  language = each(Language.all)
  reads = reads_of(language)
    .split(';')
    .list()
    .flat_map(code => { steady_tests.map(test => code.replace("X", test)) })

  for statement in reads
      + ["other()", "FLAG_beta = 1", "FLAG_beta++", "flags.beta++", "unstaged++"] {
    for test in steady_tests { expect is_decided_after(language, test, statement) }
  }
}
