// Decides when two operands that read the same must have the same value.
//
// The logic assumes that terms with the same id are equal. So an operand shares an id with an
// earlier one only while nothing that ran between them could have changed it.
import ./flag_tests { FlagTest }
import ./test_index { TestIndex }
import ./tokens { Source, Span }

// `is_steady` marks a test of a flag whose answer depends only on the environment.
pub data Remembered { id: Int, span: Span, is_steady: Bool }

// The operands whose values can't have changed since they were read.
pub type Memory { operands: List<Remembered> = [] }

pub fn Memory.new() -> Memory { Memory {} }

pub fn Memory.remember(edit self, operand: Remembered) { @operands.push(operand) }

// A backslash or a brace is an escape in only some kinds of string.
fn may_have_escape(name: [u8]) -> Bool { name.any(byte => byte is '\\' | '{' | '}') }

fn name_the_same_flag(source: Source, first: Int, second: Int) -> Bool {
  source.is_string(first)
    and source.is_string(second)
    and source.unquoted(first) == source.unquoted(second)
    and not may_have_escape(source.unquoted(first))
}

// If the first span is a test of a flag, `name_at` is its name, which may be quoted differently.
fn read_the_same(source: Source, first: Span, second: Span, name_at: Int?) -> Bool {
  if first.end - first.start != second.end - second.start { return false }
  for at in first.start..first.end {
    other = at - first.start + second.start
    if source.text(at) == source.text(other) { continue }
    if not (name_at == at and name_the_same_flag(source, at, other)) { return false }
  }

  true
}

fn before_name(test: FlagTest) -> Span { Span { ..test.span, end: test.name_span.start } }

fn after_name(test: FlagTest) -> Span { Span { ..test.span, start: test.name_span.end } }

// Says whether the span is a test that would read as this one does, with strings for their
// constants.
fn asks_the_same(source: Source, tests: TestIndex, test: FlagTest, span: Span) -> Bool {
  other = tests.starting_at(span.start) else return false
  other.span == span
    and (test.form is :call_with_constant or other.form is :call_with_constant)
    and test.flag == other.flag
    and test.flag is :one(name)
    and not may_have_escape(name)
    and read_the_same(source, before_name(test), before_name(other), none)
    and read_the_same(source, after_name(test), after_name(other), none)
}

// `test` is the test of a flag that the span makes, if it's just that.
pub fn Memory.recall(
  self,
  source: Source,
  tests: TestIndex,
  span: Span,
  test: read FlagTest?,
) -> Int? {
  @operands.first_where(operand => {
    read_the_same(source, span, operand.span, test?.name_span.start)
      or (test is some(asked) and asks_the_same(source, tests, asked, operand.span))
  })?.id
}

// Any code may change a variable, through a call or an alias. It may also change the user, even one
// that a test doesn't name, and with that the answer of a flag in rollout.
pub fn Memory.forget_after(edit self, source: Source, tests: TestIndex, code: Span) {
  claim every operand in @operands { operand.is_steady and (old @operands).has(operand) }

  @operands.retain(operand => {
    operand.is_steady and not tests.may_disturb(source, code, operand.span)
  })
}
