// Checks source files against a register, and words what it finds.
import ./flag_tests { Syntax, find_flag_tests }
import ./language { Language }
import ./lexer
import ./register { Register }

pub type Checker { register: Register, syntax: Syntax, pub readonly finding_count: Int = 0 }

pub fn Checker.new(take register: Register, take syntax: Syntax) -> Checker {
  Checker { register, syntax }
}

// Returns the lines of the report for one file.
pub fn Checker.check(edit self, file_name: Str, bytes: [u8], language: Language) -> List<Text> {
  source = lexer.tokenize(bytes, language)
  var lines = List<Text>()
  for test in find_flag_tests(source, @syntax) {
    if @register.flags.has(test.name) { continue }
    line = source.tokens[test.span.start].line
    lines.push("{file_name}:{line}: unknown flag: \"{test.name}\" isn't in the register")
  }

  @finding_count += lines.size
  lines
}
