// Decides when two operands that read the same must have the same value.
//
// The logic assumes that terms with the same id are equal. So an operand shares an id with an
// earlier one only while nothing that ran between them could have changed it.
import ./calls { has_call, has_output_argument }
import ./directives { macro_at }
import ./flag_tests { FlagTest }
import ./tokens { Source, Span }

const harmless_symbols: List<Text> = [
  ".", "?.", "::", "->", "==", "!=", "===", "!==", "<", ">", "<=", ">=", "+", "-", "*", "/", "%",
  "&", "|", "^", "!", "~", "&&", "||",
]

// Says whether the token is an operator that changes something, waits or jumps.
fn is_effect(source: Source, at: Int) -> Bool {
  source.is_assignment(at) or source.reads_any(at, ["++", "--", "await"]) or match source.language {
    :c => source.is_keyword(at, ["co_await", "co_yield", "throw"])
    :csharp | :java => source.is_keyword(at, ["throw"])
    :go => source.reads(at, "<-")
    :javascript => source.is_keyword(at, ["yield", "delete"])
    :rust => source.reads_any(at, ["?", "?.", "return", "break", "continue"])
  }
}

// Says whether the span assigns, counts, waits or jumps. A call only counts for an argument that it
// may fill in.
pub fn has_plain_effect(source: Source, span: Span) -> Bool {
  var depth = 0
  for at in span.start..span.end {
    if source.reads(at, "\{") { depth += 1 } else if source.reads(at, "}") { depth -= 1 }
    initializes_field = depth > 0 and source.language is :c | :csharp and source.reads(at, "=")
    if is_effect(source, at) and not initializes_field { return true }
  }

  has_output_argument(source, span)
}

// Says whether the span only reads and compares. Anything that isn't understood may have an effect.
pub fn is_pure(source: Source, span: Span) -> Bool {
  for at in span.start..span.end {
    follows_operator = at == span.start or source.tokens[at - 1].kind is :symbol | :open
    is_harmless = match source.tokens[at].kind {
      // `f<T>(…)`, `f!(…)`, `f?.(…)`, a tagged template and Rust's `f![…]` are calls too.
      :open | :string if source.text(at).first() is some('(' | '`') =>
        at == span.start or (follows_operator and not source.reads_any(at - 1, [">", "!", "?."]))
      :word | :number | :string => follows_operator and not is_effect(source, at)
      :symbol =>
        harmless_symbols.any(symbol => source.reads(at, symbol)) and not is_effect(source, at)
      :open =>
        source.reads(at, "[") and not (source.language is :rust and source.reads(at - 1, "!"))
      :close => true
      :marked_string | :literal | :directive => false
    }

    if not is_harmless { return false }
  }

  not has_call(source, span)
}

// Cuts a test into its receiver with the function's name, and its arguments after the flag's name.
fn parts_of(source: Source, test: FlagTest) -> (Span, Span) {
  last = test.span.end - 1
  if last == test.name_span.start { return (test.span, Span { start: last, end: last }) }
  (
    Span { start: test.span.start, end: source.tokens[last].partner },
    Span { start: test.name_span.end, end: last },
  )
}

// Says whether a test does nothing but ask, unlike `isEnabled("beta", nextUser())`.
pub fn is_pure_test(source: Source, test: FlagTest) -> Bool {
  (callee, arguments) = parts_of(source, test)
  source.split(callee, "#").all(names => is_pure(source, names))
    and source.split(arguments, ",").all(argument => is_pure(source, argument))
    and not has_output_argument(source, test.span)
}

pub fn has_inner_call(source: Source, test: FlagTest) -> Bool {
  (callee, arguments) = parts_of(source, test)
  has_call(source, callee) or has_call(source, arguments)
}

// A file's flag tests, and the other ways in which its code can name their flags.
pub data TestIndex {
  by_start: Map<Int, FlagTest>,   // each test, under the index of its first token
  aliases: Map<Text, Set<Text>>,  // the constants that can stand for each flag
  word_starts: List<List<u8>>,    // those of the prefixes
  changed_names: Set<Int>,        // the prefixed names that may change a flag as well as test it
}

// `is_steady` marks a test of a flag whose answer depends only on the environment.
pub data Remembered { id: Int, span: Span, is_steady: Bool }

// The operands whose values can't have changed since they were read.
pub type Memory { operands: List<Remembered> = [] }

pub fn Memory.new() -> Memory { Memory {} }

pub fn Memory.remember(edit self, operand: Remembered) { @operands.push(operand) }

// A backslash or a brace is an escape in only some kinds of string.
fn may_have_escape(name: [u8]) -> Bool { name.any(byte => byte is '\\' | '{' | '}') }

fn name_the_same_flag(source: Source, first: Int, second: Int) -> Bool {
  source.is_string(first)
    and source.is_string(second)
    and source.unquoted(first) == source.unquoted(second)
    and not may_have_escape(source.unquoted(first))
}

// If the first span is a test of a flag, `name_at` is its name, which may be quoted differently.
fn read_the_same(source: Source, first: Span, second: Span, name_at: Int?) -> Bool {
  if first.end - first.start != second.end - second.start { return false }
  for at in first.start..first.end {
    other = at - first.start + second.start
    if source.text(at) == source.text(other) { continue }
    if not (name_at == at and name_the_same_flag(source, at, other)) { return false }
  }

  true
}

fn has_constant(source: Source, test: FlagTest) -> Bool {
  test.name_span.end < test.span.end and not source.is_string(test.name_span.start)
}

fn before_name(test: FlagTest) -> Span { Span { ..test.span, end: test.name_span.start } }

fn after_name(test: FlagTest) -> Span { Span { ..test.span, start: test.name_span.end } }

// Says whether the span is a test that would read as this one does, with strings for their
// constants.
fn asks_the_same(source: Source, tests: TestIndex, test: FlagTest, span: Span) -> Bool {
  other = tests.by_start.get(span.start) else return false
  other.span == span
    and (has_constant(source, test) or has_constant(source, other))
    and test.flag == other.flag
    and test.flag is :one(name)
    and not may_have_escape(name)
    and read_the_same(source, before_name(test), before_name(other), none)
    and read_the_same(source, after_name(test), after_name(other), none)
}

// `test` is the test of a flag that the span makes, if it's just that.
pub fn Memory.recall(
  self,
  source: Source,
  tests: TestIndex,
  span: Span,
  test: read FlagTest?,
) -> Int? {
  @operands.first_where(operand => {
    read_the_same(source, span, operand.span, test?.name_span.start)
      or (test is some(asked) and asks_the_same(source, tests, asked, operand.span))
  })?.id
}

// The spellings of a test's flag, and the words and strings in its receiver and arguments.
fn names_in(source: Source, tests: TestIndex, test: FlagTest, flag: Str) -> List<List<u8>> {
  var names = tests.word_starts.map(start => concat([start, flag]))
  names.push(copy flag.bytes)
  for at in test.span.start..test.span.end {
    if test.name_span.start <= at < test.name_span.end { continue }
    if source.tokens[at].kind is :word | :string | :marked_string {
      names.push(copy source.unquoted(at))
    }
  }

  names
}

// Says whether the code names the test's flag, receiver or arguments, other than to test a flag.
fn may_disturb(source: Source, tests: TestIndex, code: Span, test: Span) -> Bool {
  asked = tests.by_start[test.start]
  :one(flag) = asked.flag else panic("an unclear flag isn't remembered")
  names = names_in(source, tests, asked, flag)
  aliases: read Set<Text>? = tests.aliases.get(flag)
  var asking_end = code.start
  for at in code.start..code.end {
    if at >= asking_end and tests.by_start.get(at) is some(other) and is_pure_test(source, other) {
      asking_end = other.span.end
    }

    if at < asking_end and not tests.changed_names.has(at) { continue }
    if names.has(source.unquoted(at))
        or (aliases is some(words) and words.has(source.name(at)))
        or (macro_at(source, at) is some(macro) and names.has(macro.name.bytes)) {
      return true
    }
  }

  false
}

// Any code may change a variable, through a call or an alias. It may also change the user, even one
// that a test doesn't name, and with that the answer of a flag in rollout.
pub fn Memory.forget_after(edit self, source: Source, tests: TestIndex, code: Span) {
  claim every operand in @operands { operand.is_steady and (old @operands).has(operand) }

  @operands.retain(operand => {
    operand.is_steady and not may_disturb(source, tests, code, operand.span)
  })
}
