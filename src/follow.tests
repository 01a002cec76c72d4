// Tests `--follow` by the reports of whole files.
import ./checker { Checker }
import ./flag_tests { Syntax }
import ./language { Language, language_of }
import ./name_samples { binding_samples, reading_samples }
import ./register

const flags = "flag,staging,production\non,on,on\noff,off,off\nbeta,on,10%\nstaged,on,off"

// Each file is a name and its code.
fn report(files: [(Str, Str)], prefixes: List<Text> = []) -> List<Text> {
  var checker = Checker(register.parse(flags), Syntax { prefixes, follows_names: true })
  files.flat_map(((name, code)) => checker.check(name, code, language_for(name)))
}

fn language_for(file_name: Str) -> Language {
  language_of(file_name) else panic("the extension is known")
}

fn file_for(language: Language) -> Text { "a.{language.extensions.cut(' ').0}" }

// Leaves out where each finding is.
fn findings(language: Language, code: Str) -> List<Text> {
  name = file_for(language)
  report([(name, code)]).map(entry => Text(entry.cut_text(": ").1 else ""))
}

// Puts the statements in a function that can see a constant X, which names the flag "on".
fn beside_constant(language: Language, body: Str) -> Text {
  code = match language {
    :c => `constexpr auto X = "on"; void f() { BODY }`
    :csharp => `class K { const string X = "on"; void F() { BODY } }`
    :go => `package k; const X = "on"; func f() { BODY }`
    :java => `class K { static final String X = "on"; void f() { BODY } }`
    :javascript => `const X = "on"; function f() { BODY }`
    :rust => `const X: &str = "on"; fn f() { BODY }`
  }

  code.replace("BODY", "\n{body}\n")
}

test "a constant is followed unless its file declares or assigns its name" {
  language = each(Language.all)
  for code in reading_samples(language) {
    expect findings(language, beside_constant(language, "{code}\nif (isEnabled(X)) \{}")).size == 1
  }

  for code in binding_samples(language) {
    expect findings(language, beside_constant(language, "{code}\nif (isEnabled(X)) \{}")) == []
  }
}

test "only a whole argument is followed" {
  argument = each("X + a", "X[0]", "X()", "a.X", "a().X", "K?.X", "a, X", "...X")
  expect findings(:javascript, `const X = "a"; enum K { X = "a" } isEnabled(` + "{argument})") == []
  expect findings(:c, `namespace k { constexpr auto X = "a"; } bool b = isEnabled(k.X);`) == []
  expect findings(:c, `namespace k { constexpr auto X = "a"; } bool b = isEnabled(::k::X);`)
    == [`unknown flag: "a" isn't in the register`]
}

test "an unclear flag gets just that finding, even in dead code" {
  macros = "#if A\n#define X \"on\"\n#elif B\n#define X \"Z\"\n#else\n#define X L\"on\"\n#endif\n"
  unclear = `unclear flag: X may be "Z" or "on"`
  expect findings(:c, "{macros}if (isEnabled(X) && !isEnabled(X)) \{}") == [unclear, unclear]
  expect findings(:c, "{macros}if (isEnabled(X) && false)\nisEnabled(X);") == [
    "always false: isEnabled(X) && false",
    unclear,
    "dead code: the condition on line 8 is always false",
    unclear,
  ]
}

test "a constant that has the prefix isn't a second test" {
  expect report(
    [("a.c", "#define FLAG_A \"on\"\nif (isEnabled(FLAG_A) && FLAG_beta) \{}")],
    ["FLAG_"],
  ) == ["a.c:2: simplify: isEnabled(FLAG_A) && FLAG_beta  ==>  FLAG_beta"]
}
