import ./bindings { is_bare_word }
import ./language { Language }
import ./lexer { tokenize }
import ./name_samples { reading_samples, reference_samples }

fn references(language: Language, code: Str) -> Bool {
  wrapped = "f() \{\n{code}\n}"
  source = tokenize(wrapped, language)
  names = Names(source)
  for at in 0..source.tokens.size {
    if source.reads(at, "X") and is_bare_word(source, at) and may_be_referenced(names, at) {
      return true
    }
  }

  false
}

test "taking a reference is told from reading a value" {
  language = each(Language.all)
  expect reference_samples(language).filter(code => not references(language, code)) == []
  expect reading_samples(language).filter(code => references(language, code)) == []
}
