// The register that the tests share, and the ways to get a report from a checker that has it.
import ./checker { Checker }
import ./constants { Catalog }
import ./flag_tests { Syntax }
import ./language { Language, language_of }
import ./register { Register }

// The first two flags are settled, beta is in rollout, and the last three are only steady.
pub const flags = """
  flag,staging,production
  on,on,100%
  off,off,0%
  beta,on,50%
  staged,on,off
  gamma,on,off
  delta,off,on
  """

const shorthands = [
  ("ON", `isEnabled("on")`),
  ("OFF", `isEnabled("off")`),
  ("BETA", `isEnabled("beta")`),
  ("STAGED", `isEnabled("staged")`),
]

pub fn expanded(take code: Text) -> Text {
  for (short, long) in shorthands { code = code.replace(short, long) }
  code
}

pub fn shortened(take code: Text) -> Text {
  for (short, long) in shorthands { code = code.replace(long, short) }
  code
}

pub fn new_checker(syntax: Syntax = Syntax {}) -> Checker { Checker(register.parse(flags), syntax) }

// One file's findings, without its name. Both its lines and the findings use the shorthands.
pub fn report(language: Language, lines: [Str], syntax: Syntax = Syntax {}) -> List<Text> {
  var checker = new_checker(syntax)
  checker.check("", expanded(lines.join("\n")), language).map(entry => shortened(entry[1..]))
}

pub fn dead_ranges(language: Language, lines: [Str]) -> Text {
  report(language, lines)
    .filter(entry => entry.contains(": dead code: "))
    .map(entry => Text(entry.cut_text(": ").0))
    .join(" ")
}

// One file's findings just as they're worded, and then the flags to retire.
pub fn whole_report(
  language: Language,
  code: Str,
  syntax: Syntax,
  known: Register = register.parse(flags),
) -> List<Text> {
  var checker = Checker(known, syntax)
  checker.check("", code, language) + checker.finish("", is_complete: true)
}

fn language_for(file_name: Str) -> Language {
  language_of(file_name) else panic("the extension is known")
}

// The findings of several files with `--follow`. Each file is a name and its code.
pub fn followed_report(files: [(Str, Str)], prefixes: List<Text> = []) -> List<Text> {
  var checker = new_checker(Syntax { prefixes, follows_names: true }), catalog = Catalog()
  for (name, code) in files { checker.survey(name, code, language_for(name), edit catalog) }
  checker.share(catalog)
  files.flat_map(((name, code)) => checker.check(name, code, language_for(name)))
}
