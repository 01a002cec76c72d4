// Tests that any kind of space in code gets the same report as a plain one.
import random
import ./flag_tests { Syntax }
import ./language { Language }
import ./model_programs { random_program }
import ./reports { whole_report }

const syntax = Syntax { prefixes: ["FLAG_"], follows_names: true }

// Unicode's White_Space apart from LF and CR, and its two spaces that have no width.
const spaces = [
  "\t",
  "\u{b}",
  "\u{c}",
  "\u{85}",
  "\u{a0}",
  "\u{1680}",
  "\u{2000}",
  "\u{2001}",
  "\u{2002}",
  "\u{2003}",
  "\u{2004}",
  "\u{2005}",
  "\u{2006}",
  "\u{2007}",
  "\u{2008}",
  "\u{2009}",
  "\u{200a}",
  "\u{2028}",
  "\u{2029}",
  "\u{202f}",
  "\u{205f}",
  "\u{3000}",
  "\u{200b}",
  "\u{feff}",
]

// The plain spaces take as many bytes, so that the columns have to agree too.
fn expect_plain_report(language: Language, code: Str, space: Str) {
  expect whole_report(language, code.replace(" ", space), syntax)
    == whole_report(language, code.replace(" ", " ".repeat(space.size)), syntax)
}

test "a random program gets the same report with any space" (seed: u32, language: Language) {
  var rng = random.new(seed)
  lines = random_program(seed, language).lines + [`x = isEnabled( "typo" ) || FLAG_typo ;`]
  code = lines.map(line => " {line} ").join("\n")
  expect_plain_report(language, code, spaces[rng.below(spaces.size)])
}

test "so does code that's split in a way of its own" {
  (language, code) = each(
    (Language.c, " # if A\nif (FLAG_on) return;\n # endif\nlive();"),
    (Language.c, " # if 0 \n}\n # endif\nif (FLAG_off) dead();"),
    (Language.c, "if (FLAG_off) \{\n # define A 1\n}"),
    (Language.c, " # define A \"typo\" \nbool b = isEnabled( A ), c = isEnabled( L\"tpyo\"s );"),
    (Language.c, "#define A() x = 0\nvoid f() \{ bool x = FLAG_on; A(); if (x) a(); }"),
    (Language.csharp, `x = $"{ isEnabled( @"typo" ) }";`),
    (Language.javascript, `if (FLAG_off) return < p a = "(" b = { FLAG_typo } >it's (</ p >;`),
    (Language.javascript, "if (FLAG_off) return /[(]/ ;"),
    (Language.rust, `if self.0. is_enabled("off") || 1. > a { b() }`),
  )
  expect_plain_report(language, code, each(spaces))
}

test "a space in a string is kept, and a letter that isn't ASCII is no space" {
  space = each(spaces)
  expect whole_report(:javascript, "isEnabled('on{space}') /*{space}isEnabled('a') */", syntax)[0]
    == ":1: unknown flag: \"on{space}\" isn't in the register"
  expect whole_report(:javascript, "{each("é", "あ", "à", "\u{3005}")}isEnabled('a')", syntax)
    == whole_report(:javascript, "", syntax)
}
