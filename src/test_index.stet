// Finds a file's flag tests by where they begin, and the other code that names their flags.
import ./changes { find_changed_names }
import ./directives { macro_at }
import ./effects { is_pure_test }
import ./flag_tests { FlagTest, Syntax }
import ./register { Register }
import ./tokens { Source, Span }

pub type TestIndex {
  by_start: Map<Int, FlagTest>,     // each test, under the index of its first token
  aliases: Map<Text, Set<Text>>,    // the constants that can stand for each flag
  joined_prefixes: List<List<u8>>,  // what makes one word with a flag's name, as `FLAG_` does
  changed_names: Set<Int>,          // the prefixed names that may change a flag as well as test it
}

pub fn TestIndex.new(
  source: Source,
  register: Register,
  tests: [FlagTest],
  syntax: Syntax,
  take aliases: Map<Text, Set<Text>>,
) -> TestIndex {
  // Only a steady flag is remembered while other code runs.
  has_steady_flag = tests.any(test => test.flag is :one(name) and register.is_steady(name))
  TestIndex {
    by_start: Map.of(tests, test => (test.span.start, test)),
    aliases,
    joined_prefixes: syntax.joined_prefixes(),
    changed_names: if has_steady_flag { find_changed_names(source, tests) } else { Set() },
  }
}

pub fn TestIndex.starting_at(self, start: Int) -> read FlagTest? { @by_start.get(start) }

// The spellings of a test's flag, and the words and strings in its receiver and arguments.
fn TestIndex.names_in(self, source: Source, test: FlagTest, flag: Str) -> List<List<u8>> {
  var names = @joined_prefixes.map(prefix => concat([prefix, flag]))
  names.push(copy flag.bytes)
  for at in test.span.start..test.span.end {
    if test.name_span.start <= at < test.name_span.end { continue }
    if source.tokens[at].kind is :word | :string | :marked_string {
      names.push(copy source.unquoted(at))
    }
  }

  names
}

// Says whether the code names the test's flag, receiver or arguments, other than to test a flag.
pub fn TestIndex.may_disturb(self, source: Source, code: Span, test: Span) -> Bool {
  asked = @by_start[test.start]
  :one(flag) = asked.flag else panic("an unclear flag isn't remembered")
  names = @names_in(source, asked, flag)
  aliases: read Set<Text>? = @aliases.get(flag)
  var asking_end = code.start
  for at in code.start..code.end {
    if at >= asking_end and @by_start.get(at) is some(other) and is_pure_test(source, other) {
      asking_end = other.span.end
    }

    if at < asking_end and not @changed_names.has(at) { continue }
    if names.has(source.unquoted(at))
        or (aliases is some(words) and words.has(source.name(at)))
        or (macro_at(source, at) is some(macro) and names.has(macro.name.bytes)) {
      return true
    }
  }

  false
}
