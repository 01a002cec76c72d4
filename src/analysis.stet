// Walks a file's statements, and simplifies each condition by what's known where it stands.
import ./conditions { ConditionReader }
import ./directives { changes_macros }
import ./flag_tests { FlagTest, Syntax }
import ./follow { Followed }
import ./jumps { can_be_jumped_into, is_reachable_after_exit }
import ./logic {
  Formula, all_hold, can_replace, decide, holds, may_run_inner_call, negate, runs_inner_call,
  simplify,
}
import ./memory { Memory }
import ./notation { acts_as }
import ./register { Register }
import ./runs { Run }
import ./statements { Arm, Block, Statement, parse_block }
import ./tokens { Source, Span }

pub data Finding { span: Span, kind: FindingKind }

// `remainder` is what's left of a decided condition that still has to run for its effects.
// `drops_call` says that a call which may have run went with a settled test.
pub type FindingKind =
  | decided(value: Bool, remainder: Text?, drops_call: Bool)
  | simpler(text: Text, drops_call: Bool)
  | dead(Cause)
  | unknown_flag(Text)
  | unclear_flag(argument: Span, names: List<Text>)

// `keyword` is the token of the `if` or `while` that's responsible.
pub type Cause = condition(keyword: Int, value: Bool) | early_exit(keyword: Int)

type Walker {
  source: read Source,
  reader: ConditionReader,
  facts: List<Formula> = [],  // what the enclosing conditions imply
  findings: List<Finding> = [],

  // The claims hold whatever `run` is, provided that it's possible: each condition that's been read
  // so far has to come out as its formula does.
  run: ProofOnly<Run> = proof_only(Run { world: Set(), true_conditions: Set() }),
  is_run_possible: ProofOnly<Bool> = proof_only(true),
}

// Says whether the run is possible, and the enclosing conditions let it get here.
spec fn Walker.is_reached(self, facts: [Formula]) -> Bool {
  @is_run_possible and all_hold(facts, @run.world)
}

// Says whether all that's been called dead since `before` is skipped by the run.
spec fn Walker.is_sound_since(self, before: Walker, is_skipped: fn(Bool, Span) -> Bool) -> Bool {
  identical(@run, before.run)
    and (before.is_run_possible or not @is_run_possible)
    and every is_entered: Bool {
      if @is_run_possible and (not is_entered or all_hold(before.facts, @run.world)) {
        every finding in @findings {
          finding.kind is not :dead(_)
            or before.findings.has(finding)
            or is_skipped(is_entered, finding.span)
        }
      }
    }
}

// Says whether the verdict foretells which way the run goes.
spec fn Walker.foretells(self, verdict: Verdict, arm: Arm) -> Bool {
  if @is_reached(@facts) {
    holds(verdict.formula, @run.world) == @run.takes(arm)
      and verdict.value != some(not @run.takes(arm))
  } else {
    true
  }
}

// A condition that has been simplified, and its value if that's decided.
type Verdict { formula: Formula, value: Bool? }

// Whether control can get past some code. `decided_by` is the `if` whose decided condition is the
// reason that it can't. Code after an ordinary `return` isn't this tool's business.
type Flow = continues | exits(decided_by: Int?)

// The flow of code that takes one of two paths.
fn Flow.merge(self, other: Flow) -> Flow {
  if (self, other) is (:exits(first), :exits(second)) {
    :exits(first else second)
  } else {
    :continues
  }
}

// Says whether the code's first keyword runs its body there and then. A function may be called much
// later, and an open-ended loop may be waiting for a flag to change.
fn begins_in_place(source: Source, span: Span) -> Bool {
  start = span.start
  if source.reads(start, "for") {
    header = if source.reads(start + 1, "(") { source.inside(start + 1) } else { span }
    clauses = source.split(header, ";")
    return not source.reads(start + 1, "await")
      and (source.has_outer(header, ["in", "of", ":", "range"])
        or (clauses.size >= 3 and not clauses[1].is_empty()))
  }

  source.reads_any(start, ["\{", "switch", "try", "foreach", "using", "lock", "synchronized"])
    and not source.has_outer(span, ["=>"])
}

// Says whether the statement runs its braces there and then. Several headers may come before them,
// as in `for (…) while (…) {`.
fn runs_in_place(source: Source, statement: Statement) -> Bool {
  var rest = statement.span
  while begins_in_place(source, rest) {
    open = rest.start + 1
    has_header = source.language.has_parenthesized_conditions
      and source.kind(rest.start) == :word
      and source.reads(open, "(")
    if not has_header or source.reads(source.after(open), "\{") { return true }

    // The rest of this body is read as the next statement, so what it changes isn't known yet.
    if source.reads_any(rest.end, ["catch", "finally"]) { return false }
    rest.start = source.after(open)
  }

  false
}

fn Walker.report_dead(edit self, span: Span, cause: Cause) {
  claim @facts == old @facts
    and identical(@run, old @run)
    and @is_run_possible == old @is_run_possible
  claim every finding in @findings {
    (old @findings).has(finding) or (finding.span == span and not span.is_empty())
  }

  is_lone_semicolon = span.end == span.start + 1 and @source.reads(span.start, ";")
  if not (span.is_empty() or is_lone_semicolon or changes_macros(@source, span)) {
    @findings.push(Finding { span, kind: :dead(cause) })
  }
}

// Says whether the verdict is true of the condition, wherever the facts hold.
spec fn Verdict.is_right(self, original: Formula, facts: [Formula]) -> Bool {
  can_replace(@formula, original, facts)
    and if @value is some(value) { always_equals(original, value, facts) } else { true }
}

spec fn always_equals(formula: Formula, value: Bool, facts: [Formula]) -> Bool {
  every world: Set<Int> {
    if all_hold(facts, world) { holds(formula, world) == value }
  }
}

// Words the verdict. A reader may put its text, or else its value, in place of the condition.
fn advise(
  verdict: Verdict,
  original: Formula,
  facts: [Formula],
  reader: ConditionReader,
) -> FindingKind {
  proved require verdict.is_right(original, facts)
  claim match result {
    :simpler(text, _) => acts_as(text, original, facts, reader.operands, reader.source)
    :decided(value, some(text), _) => always_equals(original, value, facts)
      and acts_as(text, original, facts, reader.operands, reader.source)
    :decided(value, none, _) => can_replace(:constant(value), original, facts)
    :dead(_) | :unknown_flag(_) | :unclear_flag(_, _) => false
  }

  claim every world: Set<Int> {
    if all_hold(facts, world) and runs_inner_call(original, world) {
      result is :decided(_, _, true) | :simpler(_, true)
    }
  }

  drops_call = may_run_inner_call(original, facts)
  if verdict.formula is :constant(value) { return :decided(value, none, drops_call) }
  text = reader.write(verdict.formula)
  if verdict.value is some(value) {
    :decided(value, text, drops_call)
  } else {
    :simpler(text, drops_call)
  }
}

fn Walker.judge(edit self, arm: Arm, edit memory: Memory) -> Verdict {
  claim @is_sound_since(old self, (is_entered, dead) => @run.skips(arm.header, is_entered, dead))
  claim if succeeds { @facts == old @facts and @foretells(result, arm) }

  // The header may hold callbacks that have branches of their own.
  _ = @walk_block(arm.header, Memory())
  preamble = Span { start: arm.header.span.start, end: arm.condition.start }
  if not preamble.is_empty() { memory.forget_after(@source, @reader.tests, preamble) }

  settled_before = @reader.settled_count
  original = @reader.read(arm.condition, edit memory)
  @is_run_possible = proof_only(@is_run_possible and holds(original, @run.world) == @run.takes(arm))
  formula = simplify(original, edit @facts)
  verdict = Verdict { formula, value: decide(formula, @facts) }
  if @reader.settled_count > settled_before or formula != original {
    @findings.push(Finding {
      span: arm.condition,
      kind: advise(verdict, original, @facts, @reader),
    })
  }

  verdict
}

fn Walker.walk_arm(edit self, arm: Arm, verdict: Verdict, memory: Memory) -> Flow {
  proved require @foretells(verdict, arm)
  claim @is_sound_since(
    old self,
    (is_tested, dead) => @run.skips(arm.body, is_tested and @run.takes(arm), dead),
  )
  claim if succeeds { @facts == old @facts }
  claim if succeeds and result is :exits(_) and @is_reached(@facts) {
    not (@run.takes(arm) and @run.finishes(arm.body))
  }

  if can_be_jumped_into(@source, arm.body.span) { return @walk_block(arm.body, Memory()) }
  if verdict.value == false {
    @report_dead(arm.body.span, :condition(arm.keyword, false))
    return :exits(arm.keyword)
  }

  @facts.push(verdict.formula)
  flow = @walk_block(arm.body, memory)
  _ = @facts.pop()
  flow
}

fn Walker.walk_branch(
  edit self,
  span: Span,
  arms: [Arm],
  otherwise: read Block?,
  take memory: Memory,
) -> Flow {
  claim @is_sound_since(
    old self,
    (is_entered, dead) => @run.skips_in_branch(span.end, arms, otherwise, is_entered, dead),
  )
  claim if succeeds { (old @facts).is_prefix_of(@facts) }
  claim if succeeds and result is :exits(_) and @is_reached(old @facts) {
    not @run.finishes_branch(arms, otherwise)
  }

  var flow = Flow.exits(none)
  for index, arm in arms {
    invariant @is_sound_since(
      old self,
      (is_entered, dead) => @run.skips_in_branch(span.end, arms, otherwise, is_entered, dead),
    )
    invariant if @is_reached(old @facts) and @run.takes_none(arms, index) { @is_reached(@facts) }
    invariant if flow is :exits(_) and @is_reached(old @facts) {
      every done in 0..index {
        not (@run.takes_none(arms, done)
          and @run.takes(arms[done])
          and @run.finishes(arms[done].body))
      }
    }

    verdict = @judge(arm, edit memory)
    flow = flow.merge(@walk_arm(arm, verdict, memory))
    if verdict.value == true {
      rest = if arms.get(index + 1) is some(next) {
        Span { start: next.keyword, end: span.end }
      } else {
        otherwise?.span else Span { start: span.end, end: span.end }
      }

      if can_be_jumped_into(@source, rest) { return :continues }
      @report_dead(rest, :condition(arm.keyword, true))
      return flow.merge(:exits(arm.keyword))
    }

    @facts.push(negate(verdict.formula))
  }

  body = otherwise else return :continues
  flow.merge(
    @walk_block(body, if can_be_jumped_into(@source, body.span) { Memory() } else { memory })
  )
}

fn Walker.walk_statement(edit self, statement: Statement, edit memory: Memory) -> Flow {
  claim @is_sound_since(old self, (is_entered, dead) => @run.skips_in(statement, is_entered, dead))
  claim if succeeds { @facts == old @facts }
  claim if succeeds and result is :exits(_) and @is_reached(@facts) {
    not @run.finishes_statement(statement)
  }

  before = copy memory
  memory.forget_after(@source, @reader.tests, statement.span)
  match statement.form {
    :plain(blocks) | :exit(blocks) => {
      is_in_place = not blocks.is_empty() and runs_in_place(@source, statement)
      for block in blocks {
        invariant @facts == old @facts

        inherits = is_in_place and @source.reads(block.span.end, "}")
        _ = @walk_block(block, if inherits { memory } else { Memory() })
      }

      if statement.form is :exit(_) { :exits(none) } else { :continues }
    }
    :branch(arms, otherwise) => {
      fact_count = @facts.size
      flow = @walk_branch(statement.span, arms, otherwise, before)
      @facts.truncate(fact_count)
      flow
    }
    :repeat(arm) => {
      // Earlier iterations may have changed anything.
      var fresh = Memory()
      verdict = @judge(arm, edit fresh)
      _ = @walk_arm(arm, verdict, fresh)
      :continues
    }
    :label | :directive => :continues
  }
}

// Reports the statements from `start` on that an exit cuts off, and returns where they end.
fn Walker.report_cut_off(edit self, statements: [Statement], start: Int, keyword: Int) -> Int {
  proved require 0 <= start <= statements.size
  proved require not (@is_reached(@facts) and @run.gets_past(statements, start))
  claim @is_sound_since(
    old self,
    (is_entered, dead) => @run.stops_before(statements, is_entered, dead),
  )
  claim @facts == old @facts and start <= result <= statements.size
  claim not (@is_reached(@facts) and @run.gets_past(statements, result))

  rest = statements[start..]
  var count =
    rest.find_where(statement => is_reachable_after_exit(@source, statement)) else rest.size

  // A statement that's cut may be the start of the reachable one, as an attribute is.
  while 0 < count < rest.size and rest[count - 1].is_cut { count -= 1 }
  end = start + count

  // None of these statements is a label, so a run that has stopped doesn't start again.
  prove every at in start..end + 1 { not (@is_reached(@facts) and @run.gets_past(statements, at)) }

  if rest[..count].find_where(statement => not @source.reads(statement.span.start, ";"))
      is some(offset) {
    span = Span { start: statements[start + offset].span.start, end: statements[end - 1].span.end }
    @report_dead(span, :early_exit(keyword))
  }

  end
}

fn Walker.walk_block(edit self, block: Block, take memory: Memory) -> Flow {
  // Whatever is called dead is skipped by every possible run.
  claim @is_sound_since(old self, (is_entered, dead) => @run.skips(block, is_entered, dead))
  claim if succeeds { @facts == old @facts }
  claim if succeeds and result is :exits(_) and @is_reached(@facts) { not @run.finishes(block) }

  var flow = Flow.continues, index = 0
  while block.statements.get(index) is some(statement) {
    invariant if flow is :exits(_) and @is_reached(@facts) {
      not @run.gets_past(block.statements, index)
    }

    index += 1
    if not statement.is_standalone { memory = Memory() }
    if flow is :exits(_) and is_reachable_after_exit(@source, statement) { flow = :continues }

    own_flow = @walk_statement(statement, edit memory)
    if flow is :continues and statement.is_standalone and not statement.is_cut { flow = own_flow }
    if flow is :exits(some(keyword)) { index = @report_cut_off(block.statements, index, keyword) }
  }

  flow
}

pub fn analyze(
  source: Source,
  register: Register,
  tests: [FlagTest],
  syntax: Syntax,
  followed: Followed,
) -> List<Finding> {
  var walker = Walker { source, reader: ConditionReader(source, register, tests, syntax, followed) }
  _ = walker.walk_block(parse_block(source, source.whole()), Memory())
  take walker.findings
}
