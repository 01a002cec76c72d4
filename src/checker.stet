// Checks source files against a register, and words what it finds.
import ./analysis { Finding, analyze }
import ./bindings { Names }
import ./constants { Catalog }
import ./declarations { Declarations }
import ./flag_tests { Syntax, find_flag_tests }
import ./follow { Followed }
import ./inventory { Inventory, Part }
import ./language { Language }
import ./lexer
import ./register { Register }
import ./retirement { Retirements, retire_just_the_settled, uses_in }
import ./tokens { Source }
import ./wording { describe }

pub type Checker {
  pub readonly register: Register,
  pub readonly syntax: Syntax,
  retirements: Retirements,
  pub readonly catalog: Catalog = Catalog(),  // what all the files declare, if that's known
  pub readonly finding_count: Size = 0,
}
  claim every method {
    identical(@register, old @register) and @syntax == old @syntax
  }

pub fn Checker.new(take register: Register, take syntax: Syntax) -> Checker {
  claim identical(result.register, old register) and result.syntax == old syntax

  Checker { retirements: Retirements(register), register, syntax }
}

// Says whether the entries report each test of a flag that isn't in the register, on its own line.
spec fn report_unknown_flags(
  entries: [Text],
  register: Register,
  file_name: Str,
  part: Part,
) -> Bool {
  every test in part.tests {
    if test.flag is :one(name) and not register.flags.has(name) {
      part.source.tokens.get(test.span.start) is some(token)
        and entries.has("{file_name}:{token.line}: unknown flag: \"{name}\" isn't in the register")
    }
  }
}

// `position` is the byte at which its finding begins.
type Entry { position: Int, text: Text }

fn entries_of(file_name: Str, source: Source, findings: [Finding]) -> List<Entry> {
  findings.map(finding => Entry {
    position: source.tokens[finding.span.start].start,
    text: "{file_name}:{describe(source, finding)}",
  })
}

// Returns an entry for each test whose flag is unknown or unclear.
fn check_flags(register: Register, file_name: Str, part: Part) -> List<Entry> {
  claim report_unknown_flags(result.map(entry => entry.text), register, file_name, part)

  var findings = List<Finding>()
  for index, test in part.tests {
    invariant every done in part.tests[..index] {
      if done.flag is :one(name) and not register.flags.has(name) {
        findings.has(Finding { span: done.span, kind: :unknown_flag(name) })
      }
    }

    match test.flag {
      :one(name) if register.flags.has(name) => {}
      :one(name) => findings.push(Finding { span: test.span, kind: :unknown_flag(name) })
      :unclear(names) =>
        findings.push(Finding { span: test.span, kind: :unclear_flag(test.name_span, names) })
    }
  }

  entries_of(file_name, part.source, findings)
}

fn in_order(take entries: List<Entry>) -> List<Text> {
  claim every entry in old entries { result.has(entry.text) }

  entries.sort_by_int(entry => entry.position)
  entries.map(entry => entry.text)
}

// Words the findings of the file's own code, along with those for the flags in each of its parts.
fn list_entries(
  register: Register,
  file_name: Str,
  parts: [Part],
  findings: [Finding],
) -> List<Text> {
  claim every part in parts { report_unknown_flags(result, register, file_name, part) }

  var entries = entries_of(file_name, parts[0].source, findings)
  for index, part in parts {
    invariant every done in parts[..index] {
      report_unknown_flags(entries.map(entry => entry.text), register, file_name, done)
    }

    entries += check_flags(register, file_name, part)
  }

  in_order(entries)
}

// Adds what the file declares to the catalog, and fails if the file can't be checked.
pub fn Checker.survey(
  self,
  file_name: Str,
  bytes: [u8],
  language: Language,
  edit catalog: Catalog,
) {
  source = lexer.tokenize(bytes, language)

  // Only the analysis can tell whether a condition is nested too deeply.
  _ = analyze(source, @register, find_flag_tests(source, @syntax), @syntax, Followed {})
  catalog.add(language, Declarations.of(Names(source), file_name))
}

// Lets each file use the others' constants. Every file has to have been surveyed.
pub fn Checker.share(edit self, take catalog: Catalog) { @catalog = catalog }

// Returns the report's entries for one file, in the file's order.
pub fn Checker.check(edit self, file_name: Str, bytes: [u8], language: Language) -> List<Text> {
  claim @finding_count == old @finding_count + if succeeds { result.size } else { 0 }
  claim if succeeds {
    lexer.tokenize_parts(bytes, language) returns sources and {
      inventory = Inventory.of(file_name, sources, @syntax, @catalog, @register)
      every part in inventory.parts { report_unknown_flags(result, @register, file_name, part) }
    }
  }

  @retirements.note_names(file_name, bytes, @syntax.prefixes)
  sources = lexer.tokenize_parts(bytes, language)
  inventory = Inventory.of(file_name, sources, @syntax, @catalog, @register)
  @retirements.note_tests(
    file_name,
    inventory.parts.flat_map(part => uses_in(part.source, part.tests)),
  )

  code = inventory.parts[0]
  findings = analyze(code.source, @register, code.tests, @syntax, inventory.followed)
  entries = list_entries(@register, file_name, inventory.parts, findings)
  @finding_count += entries.size
  entries
}

// Returns the entries for the flags that can be retired, once all the files have been checked.
pub fn Checker.finish(edit self, register_name: Str, is_complete: Bool) -> List<Text> {
  claim retire_just_the_settled(result, @register, register_name)

  entries = @retirements.report(@register, register_name, is_complete)
  @finding_count += entries.size
  entries
}
