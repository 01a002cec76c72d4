// Checks source files against a register, and words what it finds.
import ./analysis { Finding, analyze }
import ./flag_tests { Syntax, find_flag_tests }
import ./language { Language }
import ./lexer
import ./register { Register }
import ./retirement { Retirements, retire_just_the_settled }
import ./wording { describe }

pub type Checker {
  pub readonly register: Register,
  pub readonly syntax: Syntax,
  retirements: Retirements,
  pub readonly finding_count: Int = 0,
}
  claim every method {
    identical(@register, old @register) and @syntax == old @syntax
  }

pub fn Checker.new(take register: Register, take syntax: Syntax) -> Checker {
  claim identical(result.register, old register) and result.syntax == old syntax

  Checker { retirements: Retirements(register), register, syntax }
}

// Returns the report's entries for one file, in the file's order.
pub fn Checker.check(edit self, file_name: Str, bytes: [u8], language: Language) -> List<Text> {
  @retirements.note_names(file_name, bytes, @syntax.prefixes)
  source = lexer.tokenize(bytes, language)
  tests = find_flag_tests(source, @syntax)
  @retirements.note_tests(file_name, source, tests)
  var findings = analyze(source, @register, tests)
  for test in tests {
    if @register.flags.has(test.name) { continue }
    findings.push(Finding { span: test.span, kind: :unknown_flag(test.name) })
  }

  findings.sort_by_int(finding => finding.span.start)
  @finding_count += findings.size
  findings.map(finding => "{file_name}:{describe(source, finding)}")
}

// Returns the entries for the flags that can be retired, once all the files have been checked.
pub fn Checker.finish(edit self, register_name: Str, is_complete: Bool) -> List<Text> {
  claim retire_just_the_settled(result, @register, register_name)

  entries = @retirements.report(@register, register_name, is_complete)
  @finding_count += entries.size
  entries
}
