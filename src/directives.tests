// Tests directives, and the flags in them, by the reports of whole files.
import random
import ./flag_tests { Syntax }
import ./language { Language }
import ./lexer { InvalidSource }
import ./model_conditions { random_condition, random_vocabulary }
import ./reports { dead_ranges, report, whole_report }

const prefixed = Syntax { prefixes: ["FLAG_", "config."] }

// Each unknown flag's line and name.
fn unknown_flags(code: Str, language: Language = :c, follows_names: Bool = false) -> Text {
  whole_report(language, code, Syntax { ..prefixed, follows_names })
    .filter_map(entry => entry.strip_suffix(`" isn't in the register`).map(text => Text(text[1..])))
    .join(" ")
    .replace(`: unknown flag: "`, ":")
}

// What can come before code on a line, and after it.
const frames = [
  ("#define A ", ""),
  ("# define A(x, ...) if (", ") \{"),
  ("#define A } ) ", " /* FLAG_remark */ // FLAG_remark"),
  ("#define\u{3000}A\u{2003}", " \"FLAG_unclosed"),
  ("#/**/define/**/A/**/", " don't"),
  ("#if ", ""),
  ("#if(", ")"),
  ("  #  elif !", ""),
  ("x = ", ";"),
]

test "code in a directive gets the report that it would in an assignment" (seed: u32) {
  var rng = random.new(seed), framed = "", plain = ""
  for _ in 0..8 {
    vocabulary = random_vocabulary(edit rng, has_ternaries: true)
    typos = [
      `isEnabled(L"typo", u)`,
      "get() .isEnabled('typo')",
      "FLAG_typo",
      "config.typo",
      "FLAG_off",
    ]
    var code = ""
    for word in "{random_condition(edit rng, vocabulary, 2).text()} || {typos[rng.below(5)]}".words() {
      code += word + if rng.below(4) == 0 { " \\\n" } else { " " }
    }

    (before, after) = frames[rng.below(frames.size)]
    framed += "{before}{code}{after}\n"
    plain += "x = {code};\n"
  }

  expect whole_report(:c, framed, prefixed) == whole_report(:c, plain, prefixed)
}

test "a name that's defined, asked after or joined is no test" {
  code = each(
    "#define FLAG_a",
    "#define FLAG_a(FLAG_b) 1",
    `#define isEnabled(name) lookup(name)`,
    "#{each("ifdef", "ifndef", "elifdef", "elifndef", "undef")} FLAG_a",
    "#if defined FLAG_a || !defined(FLAG_b) && defined ( FLAG_c )",
    "#define A defined(FLAG_a)",
    "#define A(n) FLAG_a##n + n ## FLAG_b + n##FLAG_c##n + config.d##n + n##config.e",
    `#define A(n) n##isEnabled("a")`,
  )
  expect unknown_flags("{code}\n#if FLAG_z") == "2:z"
}

test "nor is a macro's parameter, a header's name or the text of another directive" {
  code = each(
    "#define A(name, FLAG_a) config.name + FLAG_a",
    "#if __has_include(<config.h>)",
    "#include <config.h>",
    "#{each("pragma", "error", "region", "else", "endif", "defined", "iffy")} FLAG_a",
    "#",
    "#define",
    "#define A(",
  )
  expect unknown_flags("{code}\n#if FLAG_z") == "2:z"
}

test "a test beside any of those is found" {
  code = each(
    "#define FLAG_a FLAG_z",
    "#define A (FLAG_z)",
    "#if defined FLAG_a && FLAG_z",
    "#if defined(FLAG_a) || (FLAG_z)",
    "#if __has_include(<config.h>) && FLAG_z",
    "#define A(n) a##n + FLAG_z + #n",
    "#define A(config) config.z",
    `#define A(n) n##_flags.isEnabled("z")`,
    `#define A(...) isEnabled("z", ##__VA_ARGS__)`,
    `#define A isEnabled("z",`,
  )
  expect unknown_flags(code) == "1:z"
}

test "a directive's code doesn't run on into the next line" {
  expect unknown_flags("#define A FLAG_a\n#if (config.\n#if b\n#define B FLAG_c\n= 1") == "1:a 4:c"
  expect unknown_flags("#define A FLAG_a\n#\n#") == "1:a"
}

test "C# has conditions too" {
  code = "#define FLAG_a\n#if FLAG_b // FLAG_c\n#elif !(FLAG_d)\n#region FLAG_e $\"\{\n#endif"
  expect unknown_flags(code, :csharp) == "2:b 3:d"
}

test "a directive's findings stand in the file's order, even in dead code" {
  code = "if (FLAG_off) \{\n#if FLAG_typo && FLAG_off\na();\n#endif\n}\nx = FLAG_off;"
  expect whole_report(:c, code, prefixed) == [
    ":1: always false: FLAG_off",
    ":2-4: dead code: the condition on line 1 is always false",
    `:2: unknown flag: "typo" isn't in the register`,
    `:2: retire: "on" is on everywhere` + "\nnot used in the files that were checked",
    `:3: retire: "off" is off everywhere` + "\ntested at :1\ntested at :2\ntested at :6",
  ]
}

test "a constant is followed in a directive, unless a parameter hides it" {
  code = "#define X \"a\"\n#define A isEnabled(X)\n#define B(X) isEnabled(X)"
  expect unknown_flags(code, follows_names: true) == "2:a"
  expect unknown_flags(code) == ""
  expect whole_report(:c, "{code}\n#define X \"b\"", Syntax { ..prefixed, follows_names: true })[0]
    == `:2: unclear flag: X may be "a" or "b"`
}

test "no directive makes the checker crash, or refuse its file" (picks: List<u8>, is_c: Bool) {
  pieces = [
    "define ",
    "if ",
    "A",
    "FLAG_a",
    "defined",
    "isEnabled",
    "__has_include",
    "#",
    "##",
    "(",
    ")",
    "[",
    "}",
    ",",
    ".",
    " ",
    `"`,
    "'",
    `"a"`,
    "R",
    "$",
  ]
  line = picks.map(pick => pieces[Int(pick) % pieces.size]).join("")
  for start in ["#", "#define ", "#if "] {
    expect unknown_flags("{start}{line}\nx = FLAG_z;", if is_c { :c } else { :csharp })
      .ends_with("2:z")
  }
}

test "both branches of an #if may open or close the same block" {
  opening = [
    "#if X",
    "if (OFF) \{",
    "#else",
    "if (a) \{",
    "#endif",
    "b();",
    "}",
    "if (OFF)",
    "c();",
  ]
  expect dead_ranges(:c, opening) == "9"
  closing = ["if (a) \{", "#if X", "}", "#else", "b(); if (ON) return; }", "c();", "#endif"]
  expect dead_ranges(:c, closing) == ""
  expect dead_ranges(:c, ["if (OFF) \{", "#if X", "#else", "} else \{", "#endif", "b();", "}"])
    == ""
}

test "a stray bracket in an #if 0 is ignored" {
  expect dead_ranges(:c, ["#if 0 /* for the editor */", "}", "#endif", "if (OFF)", "a();"]) == "5"
}

test "only a plain #if 0 hides a stray bracket" {
  for line in ["#if 0", "#  if\t0  ", "#if 0// a", "#if 0 / a"] {
    expect report(:c, [line, "}", "#endif"]).is_empty()
  }

  for line in ["#if 00", "#if 0 || A", "#if (0)", "#ifdef 0", "#if /**/ 0", "#if 0 \\\n", "#if"] {
    expect report(:c, [line, "}", "#endif"]) fails InvalidSource { .. }
  }
}

test "a block that defines a macro isn't dead" {
  expect dead_ranges(:c, ["if (OFF) \{", each("#define X 1", "# undef X"), "}"]) == ""
  expect dead_ranges(:c, ["if (OFF) \{", "#if X", "a();", "#endif", "}"]) == "2-4"
}

test "a macro is only a constant if its body is one whole string" {
  expect unknown_flags("#define X \"a\" // b\nisEnabled(X)", follows_names: true) == "2:a"
  for line in [`X "a" "b`, `X "a" )`, `X "a" # b`, `( "X"`, `# "X"`] {
    expect unknown_flags("#define {line}\nisEnabled(X)", follows_names: true) == ""
  }
}

test "a variable isn't followed if a macro names it, even in a string or a comment" {
  (body, is_followed) = each(("1", true), ("xx", true), (`"a x"`, false), ("1 // x", false))
  code = ["#define A {body}", `void f() { bool x = ON; if (x) {} }`]
  expect report(:c, code, Syntax { follows_names: true }).is_empty() != is_followed
}

// README.md lists this as a limit.
test "a comment before a directive's keyword or a macro's name isn't understood" {
  expect dead_ranges(:c, ["if (OFF) \{", "#/**/define X 1", "}"]) == "2"
  code = "#define /* X */ Y \"a\"\nisEnabled(X)\nisEnabled(Y)"
  expect unknown_flags(code, follows_names: true) == "2:a"
}
