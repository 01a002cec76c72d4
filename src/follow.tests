// Tests `--follow` by the reports of whole files.
import random
import ./language { Language }
import ./model_programs { random_program }
import ./name_samples { binding_samples, reading_samples, reference_samples }
import ./reports { followed_report }

fn file_for(language: Language) -> Text { "a.{language.extensions.cut(' ').0}" }

// Leaves out where each finding is.
fn findings(language: Language, code: Str) -> List<Text> {
  name = file_for(language)
  followed_report([(name, code)]).map(entry => Text(entry.cut_text(": ").1 else ""))
}

// Puts the statements in a function that can see a constant X, which names the flag "on".
fn beside_constant(language: Language, body: Str) -> Text {
  code = match language {
    :c => `constexpr auto X = "on"; void f() { BODY }`
    :csharp => `class K { const string X = "on"; void F() { BODY } }`
    :go => `package k; const X = "on"; func f() { BODY }`
    :java => `class K { static final String X = "on"; void f() { BODY } }`
    :javascript => `const X = "on"; function f() { BODY }`
    :rust => `const X: &str = "on"; fn f() { BODY }`
  }

  code.replace("BODY", "\n{body}\n")
}

test "a constant is followed unless its file declares or assigns its name" {
  language = each(Language.all)
  for code in reading_samples(language) {
    expect findings(language, beside_constant(language, "{code}\nif (isEnabled(X)) \{}")).size == 1
  }

  for code in binding_samples(language) {
    expect findings(language, beside_constant(language, "{code}\nif (isEnabled(X)) \{}")) == []
  }
}

test "only a whole argument is followed" {
  argument = each("X + a", "X[0]", "X()", "a.X", "a().X", "K?.X", "a, X", "...X")
  expect findings(:javascript, `const X = "a"; enum K { X = "a" } isEnabled(` + "{argument})") == []
  expect findings(:c, `namespace k { constexpr auto X = "a"; } bool b = isEnabled(k.X);`) == []
  expect findings(:c, `namespace k { constexpr auto X = "a"; } bool b = isEnabled(::k::X);`)
    == [`unknown flag: "a" isn't in the register`]
}

test "an unclear flag gets just that finding, even in dead code" {
  macros = "#if A\n#define X \"on\"\n#elif B\n#define X \"Z\"\n#else\n#define X L\"on\"\n#endif\n"
  unclear = `unclear flag: X may be "Z" or "on"`
  expect findings(:c, "{macros}if (isEnabled(X) && !isEnabled(X)) \{}") == [unclear, unclear]
  expect findings(:c, "{macros}if (isEnabled(X) && false)\nisEnabled(X);") == [
    "always false: isEnabled(X) && false",
    unclear,
    "dead code: the condition on line 8 is always false",
    unclear,
  ]
}

test "a constant that has the prefix isn't a second test" {
  expect followed_report(
    [("a.c", "#define FLAG_A \"on\"\nif (isEnabled(FLAG_A) && FLAG_beta) \{}")],
    ["FLAG_"],
  ) == ["a.c:2: simplify: isEnabled(FLAG_A) && FLAG_beta  ==>  FLAG_beta"]
}

// Says whether a file's test is followed to the flag "a" in another file.
fn reaches(language: Language, code: Str, other: Str) -> Bool {
  name = file_for(language)
  other_name = "k/{name}"
  entries = followed_report([(name, code), (other_name, other)])
  expect entries == followed_report([(other_name, other), (name, code)])
  expect entries.all(entry => entry.ends_with(`unknown flag: "a" isn't in the register`))
  not entries.is_empty()
}

test "another file's constant isn't followed where this one may mean something else" {
  for code in [
    `let K = f()`,
    `const K = { ...b } as const`,
    `class K extends B { f() {} }`,
    `import * as K from "b"`,
    `g(K => b)`,
    `K.X = b`,
    `g(() => { K[b] = c })`,
    `delete K.X`,
    `Object.assign(K, b)`,
    `with (b) c()`,
  ] {
    expect not reaches(:javascript, "{code}; isEnabled(K.X)", `const K = { X: "a" } as const`)
  }

  for code in ["#define X b", "#define k b", "namespace k = b;", "struct k : B \{};"] {
    expect not reaches(
      :c,
      "{code}\nbool c = isEnabled(k::X);",
      `namespace k { constexpr auto X = "a"; }`,
    )
  }

  for code in ["#undef X", "enum \{ X };", "extern T X;", "void f() \{\n#define X b\n}"] {
    expect not reaches(:c, "{code}\nbool c = isEnabled(X);", `#define X "a"`)
  }

  expect not reaches(:javascript, `isEnabled(this.K.X)`, `const K = { X: "a" } as const`)
  expect not reaches(
    :java,
    `enum E { X; T t = isEnabled(X); }`,
    `class K { static final T X = "a"; }`,
  )
  expect not reaches(:rust, `enum E { X } use E::*; fn f() { is_enabled(X) }`, `const X: T = "a";`)
}

test "a name that's taken from require is a declaration, and not an import" {
  constant = `export const X = "a"`
  required = `const { X } = require("k");`
  expect reaches(:javascript, `import { X } from "k"; isEnabled(X)`, constant)
  expect not reaches(:javascript, "{required} isEnabled(X)", constant)
  expect followed_report([("a.js", "isEnabled(X)"), ("b.js", required), ("k.js", constant)]) == []
}

test "an interface's plain fields and a nested object's properties aren't constants" {
  java = `class B { T t = isEnabled(K.X); }`
  expect reaches(:java, java, `interface K { static final T X = "a"; }`)
  expect not reaches(:java, java, `interface K { T X = "a"; }`)

  object = `const K = { X: "a", L: { X: "a" } } as const`
  expect reaches(:javascript, "isEnabled(K.X)", object)
  expect not reaches(:javascript, "isEnabled(K.L.X)", object)
}

test "ordinary code around a constant doesn't hide it" {
  (language, code, other) = each(
    (
      Language.c,
      `namespace k { int b; } void f() { isEnabled(k::X); }`,
      `namespace k { constexpr auto X = "a"; }`,
    ),
    (
      Language.c,
      `class K; void f(K* k) { isEnabled(K::X); }`,
      `class K { public: K(); static constexpr T X = "a"; };`,
    ),
    (
      Language.csharp,
      `partial class K { bool B => IsEnabled(K.X); }`,
      `namespace N; partial class K { const T X = "a"; }`,
    ),
    (
      Language.go,
      `package m; import "b/k"; func f() { k.Y = 1; IsEnabled(k.X) }`,
      `package k; const X = "a"`,
    ),
    (
      Language.java,
      `import static b.K.X; enum E { X } class B { T t = isEnabled(X); }`,
      `class K { static final T X = "a"; }`,
    ),
    (
      Language.java,
      `class K { void f() {} private K() { isEnabled(K.X); } static final T X = "a"; }`,
      "",
    ),
    (
      Language.javascript,
      `function f(k: K[] = [], j: K.X = a, X) { isEnabled(K.X, Object.values(K)) }`,
      `enum K { X = "a" }`,
    ),
    (Language.rust, `mod a; fn a() { is_enabled(self::a::X); }`, `pub(crate) const X: T = "a";`),
    (Language.rust, `struct K; impl K { const X: T = "a"; fn f() { is_enabled(K::X); } }`, ""),
  )
  expect reaches(language, code, other)
}

test "a file's own match only outranks the others if it's bare" {
  own = `class K { static final T X = "b"; T t = isEnabled(X), u = isEnabled(K.X); }`
  unknown = `a.java:1: unknown flag: "b" isn't in the register`
  expect followed_report([("a.java", own), ("b.java", `class K { static final T X = "a"; }`)])
    == [unknown, `a.java:1: unclear flag: K.X may be "a" or "b"`]
  expect followed_report([("a.java", own), ("b.java", `class K { static T X = "a"; }`)])
    == [unknown]
}

test "a steady flag can be switched by its string or by any of its constants" {
  spellings = [`"gamma"`, "X", "K.Y"]
  (outer, inner) = (each(spellings), each(spellings))
  (switched, is_gamma) =
    each((`"gamma"`, true), ("X", true), ("K.Y", true), ("this.Y", true), ("K.Z", false))
  code = "if (isEnabled({outer})) \{ disable({switched}); if (!isEnabled({inner})) a() }"
  keys = `const X = "gamma"; enum K { Y = "gamma", Z = "delta" }`
  expect followed_report([("a.js", code), ("b.ts", keys)]).size == if is_gamma { 0 } else { 2 }
}

// Declares the constant NAME in a file k, and says how to qualify it.
table constant_in(language: Language) -> (Str, Str) {
  :c          => (`namespace k { constexpr auto NAME = "FLAG"; }`, "k::")
  :csharp     => (`partial class K { const string NAME = "FLAG"; }`, "K.")
  :go         => (`package k; const NAME = "FLAG";`, "k.")
  :java       => (`class K { static final String NAME = "FLAG"; }`, "org.K.")
  :javascript => (`namespace K { export const NAME = "FLAG" }`, "K.")
  :rust       => (`mod k { const NAME: &str = "FLAG"; }`, "crate::k::")
}

test "a random program gets the same findings with constants, in any order of files" (
  seed: u32,
  language: Language,
) {
  var rng = random.new(seed), files = List<(Text, Text)>(), spellings = List<(Text, Text)>()
  plain = random_program(seed, language, has_only_flags: rng.below(2) == 0).lines.join("\n")
  (declaration, qualifier) = constant_in(language)
  var code = copy plain
  for flag in ["on", "off", "beta", "gamma", "delta"] {
    (name, quoted) = ("X_{flag}", "\"{flag}\"")
    files.push(
      ("{flag}/{file_for(language)}", declaration.replace("NAME", name).replace("FLAG", flag))
    )
    choices = ["{qualifier}{name}", name, quoted]
    for choice in choices { spellings.push((choice, quoted)) }
    var rewritten = ""
    for index, piece in code.split_text(quoted).list() {
      rewritten += if index == 0 { Text(piece) } else { "{choices[rng.below(3)]}{piece}" }
    }

    code = rewritten
  }

  name = file_for(language)
  files.push((name, code))
  rng.shuffle(edit files)
  var found = followed_report(files.map(file => (file.0[..], file.1[..])))
    .map(entry => without_columns(entry))
    .join("\n")
  for (spelling, quoted) in spellings { found = found.replace(spelling, quoted) }
  expect found == followed_report([(name, plain)]).map(entry => without_columns(entry)).join("\n")
}

// A constant isn't as wide as its string.
fn without_columns(entry: Str) -> Text {
  (place, some(finding)) =
    entry[entry.find_or_end(':') + 1..].cut_text(": ") else panic("expected a place")
  "{place.split('-').map(position => position.cut(':').0).join("-")}: {finding}"
}

// Puts the statements in a function, after a variable X that has the value.
fn after_variable(language: Language, body: Str, value: Str = `isEnabled("on")`) -> Text {
  code = match language {
    :c => `void f() { bool X = VALUE; BODY }`
    :csharp => `class K { void F() { var X = VALUE; BODY } }`
    :go => `func f() { X := VALUE; BODY }`
    :java => `class K { void f() { boolean X = VALUE; BODY } }`
    :javascript => `function f() { let X = VALUE; BODY }`
    :rust => `fn f() { let mut X = VALUE; BODY }`
  }

  code.replace("VALUE", value).replace("BODY", "\n{body}\n")
}

test "a variable is followed unless its block may declare its name again or change it" {
  (language, body) = (each(Language.all), each("\{\nCODE\n}\nif (X) \{}", "if (X) \{}\nCODE"))
  for code in reading_samples(language) {
    expect findings(language, after_variable(language, body.replace("CODE", code)))
      == [if language.has_parenthesized_conditions { "always true: X" } else { "always true: (X)" }]
  }

  for code in binding_samples(language) + reference_samples(language) {
    expect findings(language, after_variable(language, body.replace("CODE", code))) == []
  }
}

test "a variable's whole value has to be a settled test" {
  for value in [
    `!isEnabled("off")`,
    `!(await f().isEnabled("off", g()))`,
    `!!isEnabled("on", n++)`,
  ] {
    expect findings(:javascript, after_variable(:javascript, "while (X !== false) \{}", value))
      == ["always true: X !== false"]
  }

  for value in [
    `isEnabled("gamma")`,
    `isEnabled?.("on")`,
    `a?.b.isEnabled("on")`,
    `new A().isEnabled("on")`,
    `a || isEnabled("on")`,
    "isEnabled('on')\n&& a",
    "isEnabled('on')\ninstanceof A",
    `() => isEnabled("off")`,
    `[isEnabled("off")]`,
    "true",
  ] {
    expect findings(:javascript, after_variable(:javascript, "if (X) \{}", value)) == []
  }

  expect followed_report([("a.js", "const a = 1, X = flags.off\nif (X) \{}")], ["flags."])
    == ["a.js:2: always false: X"]
}

// Only the conditions with `yes` are to be simplified.
test "a variable is followed just where it has its value" {
  (language, code) = each(
    (Language.javascript, `g(() => { if (X && no); }); const X = ON; g(() => { if (X && yes); })`),
    (Language.javascript, `{ const X = ON; if (X && yes); } if (X && no);`),
    (Language.javascript, `if (a) { let X = ON; if (X && no); }`),
    (Language.javascript, `function f() { var X = ON; if (X && no); }`),
    (Language.javascript, `function f(X = ON) { if (X && no); }`),
    (Language.javascript, `function f() { const Y = ON, X = Y; if (X && no); }`),
    (Language.javascript, `function f() { let X = ON; eval(a); if (X && no); }`),
    (Language.javascript, `const X = ON; if (a.X && no); if (X.a && no); if (X() && no);`),
    (Language.go, `func f() { if X := ON; X && yes {} else if yes && X {}; if X && no {} }`),
    (Language.go, `func f() { var (a, X = 1, ON); if X && yes {} }`),
    (Language.go, `func f() { switch { case a: X := ON; if X && yes {}; case b: if X && no {} } }`),
    (Language.go, `func f() { X, err := ON; if X && no {} }`),
    (Language.go, `var X = ON; func f() { if X && no {} }; func g() { X = ON; if X && no {} }`),
    (Language.c, `void f() { if (bool X{ON}; X && yes) {} if (X && no); }`),
    (Language.c, `void f() { g([](bool X = ON) { if (X && no); }); }`),
    (Language.c, `void f() { std::optional<bool> X = ON; if (X && no); }`),
    (Language.c, `void f() { struct A { bool X = ON; void g() { if (X && no); } }; }`),
    (Language.c, `void f() { bool X = ON; if (bool& a = X) { a = 0; } if (X && no); }`),
    (Language.c, `void f() { bool X = ON; { using a::X; if (X && no); } }`),
    (Language.c, `void f() { bool X = ON; if (a) goto b; b: if (X && yes); }`),
    (Language.c, `void f() { if (a) goto b; bool X = ON; b: if (X && no); }`),
    (Language.c, `void f() { switch (a) { case 1: bool X = ON; case 2: if (X && no); } }`),
    (Language.c, "#define A() X = 0\nvoid f() \{ bool X = ON; A(); if (X && no); }"),
    (Language.c, "void f() \{\n#if A\nbool X = ON; if (X && yes);\n#endif\nif (X && no); }"),
    (Language.csharp, `class A { bool X = ON; void F() { if (X && no); } }`),
    (Language.java, `class A { void f() { g(new B() { boolean X = ON; { if (X && no); } }); } }`),
    (Language.java, `class A { T X; void f() { var X = ON; new A() { { if (X && no); } }; } }`),
    (Language.rust, `fn f() { let X: bool = ON; X.then(g); if X && yes {} }`),
    (Language.rust, `fn f() { let mut X = ON; X.clone_from(a); if X && no {} }`),
    (Language.rust, `fn f() { let mut X = ON; match X { ref mut a => g(a) }; if X && no {} }`),
    (Language.rust, `fn f() { #[cfg(a)] let X = ON; if X && no {} }`),
  )
  found = findings(language, code.replace("ON", `isEnabled("on")`))
  expect found.size == code.count("yes") and found.all(finding => finding.contains("yes"))
}

test "a random program gets the same findings with a variable as with its test" (
  seed: u32,
  language: Language,
) {
  test = `isEnabled("off")`
  plain = random_program(seed, language, has_only_flags: seed % 2 == 0).lines.join("\n")
  name = file_for(language)
  everywhere = plain.replace(test, "X").replace(".X", ".{test}")
  expect findings(language, after_variable(language, "if (X) \{}\n{everywhere}", test))[0]
    .starts_with("always false")

  // A comparison or a ternary is one operand, which has an effect if it has a call, but not if it
  // has a variable.
  var comparable = plain.lines().map(line => Text(line))
  for index, line in everywhere.lines() {
    rest = line.replace("n == 1", "").replace("X != true", "").replace("X != false", "")
    if not (rest.has('=') or rest.has('?') or line.contains("!X !=")) { comparable[index] = line }
  }

  reports = [comparable.join("\n"), plain].map(body => {
    code = after_variable(language, body, `!isEnabled("on", next())`)
    followed_report([(name, code)]).map(entry => without_columns(entry).replace(test, "X"))
  })

  expect reports[0] == reports[1]
}
