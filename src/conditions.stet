// Turns a condition's tokens into a formula, and a formula back into source code.
import ./effects { has_inner_call, has_plain_effect, is_pure, is_pure_test }
import ./flag_tests { FlagTest, Syntax }
import ./follow { Followed }
import ./logic { Formula, Term, holds, negate }
import ./memory { Memory, Remembered }
import ./notation { Binding, Operand }
import ./outline { angle_step }
import ./register { Register }
import ./test_index { TestIndex }
import ./tokens { Source, Span }

// Reads the conditions of one file. A term's id is its index in `operands`.
pub type ConditionReader {
  pub readonly source: read Source,
  register: read Register,
  pub readonly tests: TestIndex,
  settled_reads: Map<Int, Bool>,
  pub readonly operands: List<Operand> = [],
  pub readonly settled_count: Int = 0,  // how many tests have been replaced by their values
}

pub fn ConditionReader.new(
  source: Source,
  register: Register,
  tests: [FlagTest],
  syntax: Syntax = Syntax {},
  followed: Followed = Followed {},
) -> ConditionReader {
  ConditionReader {
    source,
    register,
    tests: TestIndex(source, register, tests, syntax, followed.aliases),
    settled_reads: followed.reads,
  }
}

// Finds the test that begins at this token. An optional one is read as any other code is.
fn ConditionReader.test_at(self, start: Int) -> FlagTest? {
  test = try @tests.starting_at(start)
  if test.is_optional(@source) { none } else { test }
}

// Says whether `<` opens template arguments with a logical operator in them, as in `f<a || b>(x)`.
fn opens_logical_template(source: Source, at: Int, end: Int) -> Bool {
  if not (source.language is :c and source.reads(at, "<")) { return false }
  if source.tokens[at - 1].end < source.tokens[at].start { return false }
  var depth = 0
  close = source.find_outer(Span { start: at, end }, next => {
    depth += angle_step(source, next)
    depth <= 0
  }) else return false

  source.has_outer(Span { start: at, end: close }, ["&&", "||"])
    and (close + 1 == end or source.reads_any(close + 1, ["(", "\{", "::", "&&", "||"]))
}

// Says whether the span has an operator that binds less tightly than `||`, or that may.
fn is_loose(source: Source, span: Span) -> Bool {
  operator = source.find_outer(span, at => {
    source.reads_any(at, [":", ",", ";", "=>", "??", "..", "..="])
      or source.is_assignment(at)
      or source.is_keyword(at, [
        "let", "and", "or", "yield", "throw", "return", "break", "continue",
      ])
      or opens_logical_template(source, at, span.end)
  })

  operator is not none
}

// Says whether a `!` before the span would apply to all of it, unlike in `!a == b`.
fn ConditionReader.is_tight(self, span: Span) -> Bool {
  if @test_at(span.start)?.span == span { return true }
  operator = @source.find_outer(span, at => match @source.tokens[at].kind {
    :symbol => not @source.is_member_access(at)
    :open => false
    else => at > span.start and not @source.is_member_access(at - 1)
  })

  not span.is_empty() and operator is none
}

// A part that's empty or ends with an operator shows that `&&` or `||` meant something else, such
// as a reference or a closure.
fn is_whole_operand(source: Source, span: Span) -> Bool {
  last = span.end - 1
  not span.is_empty()
    and (source.kind(last) != :symbol or source.reads_any(last, ["!", "?", "++", "--", ">", ">>"]))
}

// In Go and Rust, a brace outside parentheses would end the condition.
fn ConditionReader.binding_of(self, span: Span) -> Binding {
  if is_loose(@source, span) or @source.has_outer(span, ["&&", "||", "\{"]) { return :loose }
  if @is_tight(span) { :tight } else { :comparison }
}

// Returns the new term's id.
fn ConditionReader.add_operand(edit self, span: Span) -> Int {
  @operands.push(Operand { span, binding: @binding_of(span) })
  @operands.size - 1
}

fn ConditionReader.opaque_term(edit self, span: Span, edit memory: Memory) -> Formula {
  memory.forget_after(@source, @tests, span)
  :term(Term { id: @add_operand(span), has_effect: true })
}

// `test` is the test of a flag that the span makes, if it's just that.
fn ConditionReader.pure_term(
  edit self,
  span: Span,
  test: read FlagTest?,
  edit memory: Memory,
) -> Formula {
  if memory.recall(@source, @tests, span, test) is some(id) {
    return :term(Term { id, has_effect: false })
  }

  id = @add_operand(span)
  is_steady = test?.flag is some(:one(name)) and @register.is_steady(name)
  if test?.flag is not some(:unclear(_)) { memory.remember(Remembered { id, span, is_steady }) }
  :term(Term { id, has_effect: false })
}

fn ConditionReader.flag_term(edit self, test: FlagTest, edit memory: Memory) -> Formula {
  // Only a settled flag is replaced, and any other is left as an unknown term.
  claim if test.flag is :one(name) and @register.settled_value(name) is some(value) {
    (every world: Set<Int> { holds(result, world) == value })
      and (result is :constant(_) | :constant_with_call(_)) != has_plain_effect(@source, test.span)
      and not (result is :constant(_) and has_inner_call(@source, test))
      and (result is not :constant_with_call(_) or has_inner_call(@source, test))
  } else {
    result is :term(_)
  }

  only_asks = is_pure_test(@source, test)
  if test.settled_value(@register) is some(value) {
    if not only_asks { memory.forget_after(@source, @tests, test.span) }
    @settled_count += 1
    if not has_plain_effect(@source, test.span) {
      return if has_inner_call(@source, test) {
        :constant_with_call(value)
      } else {
        :constant(value)
      }
    }

    // The test has to stay for what it does, as in `isEnabled("on", user = next)`.
    kept = @opaque_term(test.span, edit memory)
    return if value { :either(kept, :constant(true)) } else { :both(kept, :constant(false)) }
  }

  if only_asks {
    @pure_term(test.span, test, edit memory)
  } else {
    @opaque_term(test.span, edit memory)
  }
}

fn truth_value(source: Source, span: Span) -> Bool? {
  if span.end != span.start + 1 or not source.reads_any(span.start, ["true", "false"]) {
    return none
  }

  source.reads(span.start, "true")
}

// Reads `== true` or the like, and says which value of what's before it makes it true.
fn compared_value(source: Source, span: Span) -> Bool? {
  if not source.reads_any(span.start, ["==", "===", "!=", "!=="]) { return none }
  value = try truth_value(source, Span { ..span, start: span.start + 1 })
  value == source.text(span.start).starts_with("=")
}

fn ConditionReader.variable_value(self, span: Span) -> Bool? {
  value = try @settled_reads.get(span.start)
  rest = Span { ..span, start: span.start + 1 }
  if rest.is_empty() { value } else { value == try compared_value(@source, rest) }
}

// Reads `await test`, if a value can replace all of that. Any other wait stays as it was written.
fn ConditionReader.awaited_test(self, span: Span) -> FlagTest? {
  if not @source.reads(span.start, "await") { return none }
  test = try @test_at(span.start + 1)
  is_replaceable = test.span.end == span.end
    and test.settled_value(@register) is not none
    and not has_plain_effect(@source, test.span)

  if is_replaceable { test } else { none }
}

fn ConditionReader.read_operand(edit self, span: Span, edit memory: Memory) -> Formula {
  if truth_value(@source, span) is some(value) { return :constant(value) }
  if @variable_value(span) is some(value) {
    @settled_count += 1
    return :constant(value)
  }

  if @awaited_test(span) is some(awaited) {
    memory.forget_after(@source, @tests, span)  // Other code may run during the wait.
    return @flag_term(awaited, edit memory)
  }

  if @test_at(span.start) is some(test) {
    operator = test.span.end
    if operator == span.end { return @flag_term(test, edit memory) }

    // A flag that isn't in the register may well be neither true nor false, but undefined.
    if test.flag is :one(name)
        and @register.flags.has(name)
        and compared_value(@source, Span { start: operator, end: span.end }) is some(asks_if_on) {
      flag = @flag_term(test, edit memory)
      return if asks_if_on { flag } else { negate(flag) }
    }
  }

  if is_pure(@source, span) {
    @pure_term(span, none, edit memory)
  } else {
    @opaque_term(span, edit memory)
  }
}

// Builds a balanced tree, so that a long chain doesn't make a deep recursion.
fn ConditionReader.read_chain(
  edit self,
  parts: [Span],
  operator: Str,
  edit memory: Memory,
) -> Formula {
  if parts.size == 1 { return @read_expression(parts[0], edit memory) }
  middle = parts.size.ceil_div(2)
  left = @read_chain(parts[..middle], operator, edit memory)
  right = @read_chain(parts[middle..], operator, edit memory)
  if operator == "&&" { :both(left, right) } else { :either(left, right) }
}

fn ConditionReader.read_expression(edit self, span: Span, edit memory: Memory) -> Formula {
  max_depth 1000

  if span.is_empty() or is_loose(@source, span) { return @opaque_term(span, edit memory) }
  for operator in ["||", "&&"] {
    parts = @source.split(span, operator)
    if parts.size == 1 { continue }
    if not parts.all(part => is_whole_operand(@source, part)) {
      return @opaque_term(span, edit memory)
    }

    return @read_chain(parts, operator, edit memory)
  }

  var start = span.start
  while start < span.end and @source.reads(start, "!") { start += 1 }
  negated = Span { start, end: span.end }
  if start > span.start and (@is_tight(negated) or @awaited_test(negated) is not none) {
    inner = @read_expression(negated, edit memory)
    return if (start - span.start) % 2 == 1 { negate(inner) } else { inner }
  }

  is_group = @source.reads(span.start, "(") and @source.after(span.start) == span.end
  if is_group {
    return @read_expression(@source.inside(span.start), edit memory)
  }

  @read_operand(span, edit memory)
}

// Settled flags become constants. `memory` ends up as it is after the condition has run.
pub fn ConditionReader.read(edit self, span: Span, edit memory: Memory) -> Formula {
  for at in span.start..span.end {
    if @source.kind(at) == :directive { return @opaque_term(span, edit memory) }
  }

  @read_expression(span, edit memory)
}

pub fn ConditionReader.write(self, formula: Formula) -> Text {
  notation.write(formula, @operands, @source)
}
