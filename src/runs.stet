// Says which code a run passes over, for the claims about dead code. None of this is compiled.
//
// A run enters each block at its top, though it may come to any label or directive in it. Every
// statement that isn't understood is taken to run all of its blocks, and then to go on.
import ./statements { Arm, Block, Statement }
import ./tokens { Span }

// The ids of the terms that are true, and the keywords of the conditions that come out true.
pub data Run { world: Set<Int>, true_conditions: Set<Int> }

pub spec fn Run.takes(self, arm: Arm) -> Bool { @true_conditions.has(arm.keyword) }

pub spec fn Run.takes_none(self, arms: [Arm], count: Int) -> Bool {
  every index, arm in arms { index >= count or not @takes(arm) }
}

pub spec fn Run.finishes_branch(self, arms: [Arm], otherwise: Block?) -> Bool {
  (any index in 0..arms.size {
    @takes_none(arms, index) and @takes(arms[index]) and @finishes(arms[index].body)
  })
    or (@takes_none(arms, arms.size)
      and if otherwise is some(body) { @finishes(body) } else { true })
}

pub spec fn Run.finishes_statement(self, statement: Statement) -> Bool {
  match statement.form {
    :exit(_) => false
    :branch(arms, otherwise) => @finishes_branch(arms, otherwise)
    :plain(_) | :repeat(_) | :label | :directive => true
  }
}

// Says whether the run gets past the first `count` statements.
pub spec fn Run.gets_past(self, statements: [Statement], count: Int) -> Bool {
  if not 0 < count <= statements.size { return true }
  last = statements[count - 1]
  (last.form is :label | :directive or @gets_past(statements, count - 1))
    and (last.is_cut or not last.is_standalone or @finishes_statement(last))
}

pub spec fn Run.finishes(self, block: Block) -> Bool {
  @gets_past(block.statements, block.statements.size)
}

pub spec fn Run.comes_to(self, statements: [Statement], at: Int) -> Bool {
  statements.get(at)?.form is some(:label | :directive) or @gets_past(statements, at)
}

// Says whether the span is a series of these statements, none of which the run comes to.
pub spec fn Run.stops_before(self, statements: [Statement], is_entered: Bool, span: Span) -> Bool {
  any first in 0..statements.size {
    any last in first..statements.size {
      span == Span { start: statements[first].span.start, end: statements[last].span.end }
        and every at in first..last + 1 { not (is_entered and @comes_to(statements, at)) }
    }
  }
}

// Says whether the span is a part of the block that doesn't run. `is_entered` says whether the run
// comes to the block at all.
pub spec fn Run.skips(self, block: Block, is_entered: Bool, span: Span) -> Bool {
  (span == block.span and not is_entered)
    or @stops_before(block.statements, is_entered, span)
    or (any statement in block.statements { @skips_in(statement, is_entered, span) })
}

pub spec fn Run.skips_in_arm(self, arm: Arm, is_tested: Bool, span: Span) -> Bool {
  @skips(arm.header, is_tested, span) or @skips(arm.body, is_tested and @takes(arm), span)
}

pub spec fn Run.skips_in_branch(
  self,
  end: Int,
  arms: [Arm],
  otherwise: Block?,
  is_entered: Bool,
  span: Span,
) -> Bool {
  (any index in 0..arms.size {
    @skips_in_arm(arms[index], is_entered and @takes_none(arms, index), span)
  })
    or (any index in 0..arms.size {
      span == Span { start: arms[index].keyword, end }
        and not (is_entered and @takes_none(arms, index))
    })
    or (otherwise is some(body) and @skips(body, is_entered and @takes_none(arms, arms.size), span))
}

pub spec fn Run.skips_in(self, statement: Statement, is_entered: Bool, span: Span) -> Bool {
  match statement.form {
    :plain(blocks) | :exit(blocks) => any block in blocks { @skips(block, is_entered, span) }
    :branch(arms, otherwise) =>
      @skips_in_branch(statement.span.end, arms, otherwise, is_entered, span)
    :repeat(arm) => @skips_in_arm(arm, is_entered, span)
    :label | :directive => false
  }
}
