// Conditions as Boolean formulas, and what a list of known facts says about them.
//
// In the claims, a *world* is one choice of a value for every term: the set of ids that are true.

// An operand whose value is unknown. Terms with the same id have the same value.
pub data Term { id: Int, has_effect: Bool }

pub type Formula =
  | constant(Bool)
  | constant_with_call(Bool)  // a settled test whose receiver or arguments make a call
  | term(Term)
  | negation(Formula)
  | both(Formula, Formula)
  | either(Formula, Formula)

pub spec fn holds(formula: Formula, world: Set<Int>) -> Bool {
  match formula {
    :constant(value) | :constant_with_call(value) => value
    :term(term) => world.has(term.id)
    :negation(inner) => not holds(inner, world)
    :both(left, right) => holds(left, world) and holds(right, world)
    :either(left, right) => holds(left, world) or holds(right, world)
  }
}

pub spec fn all_hold(facts: [Formula], world: Set<Int>) -> Bool {
  every fact in facts { holds(fact, world) }
}

// Deciding a formula can take exponential time, so a search gives up after it has visited this many
// nodes. Giving up can only hide a finding.
const search_budget = 50_000

pub fn negate(take formula: Formula) -> Formula {
  claim every world: Set<Int> { holds(result, world) == not holds(old formula, world) }
  claim every world: Set<Int> { effects(result, world) == effects(old formula, world) }

  match take formula {
    :constant(value) => :constant(not value)
    :negation(inner) => inner
    other => :negation(other)
  }
}

// Gives one term a value, and folds the constants away.
fn assign(formula: Formula, id: Int, value: Bool) -> Formula {
  claim every world: Set<Int> {
    if world.has(id) == value { holds(result, world) == holds(formula, world) }
  }

  match formula {
    :constant(own) | :constant_with_call(own) => :constant(own)
    :term(term) => if term.id == id { :constant(value) } else { formula }
    :negation(inner) => negate(assign(inner, id, value))
    :both(left, right) => {
      (first, second) = (assign(left, id, value), assign(right, id, value))
      if first is :constant(true) or second is :constant(false) { return second }
      if first is :constant(false) or second is :constant(true) { return first }
      :both(first, second)
    }
    :either(left, right) => {
      (first, second) = (assign(left, id, value), assign(right, id, value))
      if first is :constant(false) or second is :constant(true) { return second }
      if first is :constant(true) or second is :constant(false) { return first }
      :either(first, second)
    }
  }
}

pub fn Formula.node_count(self) -> Int {
  match self {
    :constant(_) | :constant_with_call(_) | :term(_) => 1
    :negation(inner) => 1 + inner.node_count()
    :both(left, right) | :either(left, right) => 1 + left.node_count() + right.node_count()
  }
}

pub fn Formula.has_term(self, wanted: fn(Term) -> Bool) -> Bool {
  match self {
    :constant(_) | :constant_with_call(_) => false
    :term(term) => wanted(term)
    :negation(inner) => inner.has_term(wanted)
    :both(left, right) | :either(left, right) => left.has_term(wanted) or right.has_term(wanted)
  }
}

fn Formula.add_ids(self, edit ids: Set<Int>) {
  match self {
    :constant(_) | :constant_with_call(_) => {}
    :term(term) => ids.add(term.id)
    :negation(inner) => inner.add_ids(edit ids)
    :both(left, right) | :either(left, right) => {
      left.add_ids(edit ids)
      right.add_ids(edit ids)
    }
  }
}

// Finds a term that has only one possible value if the formula is to equal `goal`.
fn Formula.forced_id(self, goal: Bool) -> Int? {
  match self {
    :constant(_) | :constant_with_call(_) => none
    :term(term) => term.id
    :negation(inner) => inner.forced_id(not goal)
    :both(left, right) if goal => left.forced_id(goal) else right.forced_id(goal)
    :either(left, right) if not goal => left.forced_id(goal) else right.forced_id(goal)
    :both(_, _) | :either(_, _) => none
  }
}

fn Formula.first_id(self) -> Int? {
  match self {
    :constant(_) | :constant_with_call(_) => none
    :term(term) => term.id
    :negation(inner) => inner.first_id()
    :both(left, right) | :either(left, right) => left.first_id() else right.first_id()
  }
}

// Tries both values of each term in turn. Forced terms go first, since one of their values fails at
// once.
fn is_impossible(formula: Formula, edit budget: Int) -> Bool {
  claim if result {
    every world: Set<Int> { not holds(formula, world) }
  }

  if formula is :constant(value) { return not value }
  if budget <= 0 { return false }
  budget -= formula.node_count()

  // If there are only constants, assigning to any id folds them.
  id = formula.forced_id(true) else formula.first_id() else 0
  is_impossible(assign(formula, id, true), edit budget)
    and is_impossible(assign(formula, id, false), edit budget)
}

// Joins the facts that share a term with the formula, directly or through one another.
fn relevant_facts(formula: Formula, facts: [Formula]) -> Formula {
  claim every world: Set<Int> {
    if all_hold(facts, world) { holds(result, world) }
  }

  var ids = Set<Int>(), joined = Formula.constant(true), is_joined = List.filled(facts.size, false)
  var has_grown = true, size = 0
  formula.add_ids(edit ids)
  while has_grown {
    has_grown = false
    for index, fact in reverse facts {
      if is_joined[index] or not fact.has_term(term => ids.has(term.id)) { continue }
      is_joined[index] = true
      has_grown = true
      fact.add_ids(edit ids)
      joined = :both(joined, fact)

      // A search may take a step for each node, and each step visits them all.
      size += fact.node_count()
      if size * size > search_budget { return joined }
    }
  }

  joined
}

// Returns the value that the formula has wherever the facts hold, or none if none was found.
pub fn decide(formula: Formula, facts: [Formula]) -> Bool? {
  claim if result is some(value) {
    every world: Set<Int> {
      if all_hold(facts, world) { holds(formula, world) == value }
    }
  }

  claim if formula is :constant(value) { result == value }

  if formula is :constant(value) { return value }
  known = relevant_facts(formula, facts)
  var budget = search_budget
  if is_impossible(:both(formula, known), edit budget) { return false }
  budget = search_budget
  if is_impossible(:both(:negation(formula), known), edit budget) { return true }
  none
}

pub fn Formula.has_effect(self) -> Bool {
  claim if not result {
    every world: Set<Int> { effects(self, world).size == 0 }
  }

  match self {
    :constant(_) | :constant_with_call(_) => false
    :term(term) => term.has_effect
    :negation(inner) => inner.has_effect()
    :both(left, right) | :either(left, right) => left.has_effect() or right.has_effect()
  }
}

// Lists the terms with effects that a short-circuit evaluation runs, in order.
pub spec fn effects(formula: Formula, world: Set<Int>) -> [Int] {
  match formula {
    :constant(_) | :constant_with_call(_) => []
    :term(term) => if term.has_effect { [term.id] } else { [] }
    :negation(inner) => effects(inner, world)
    :both(left, right) => effects(left, world)
      + if holds(left, world) { effects(right, world) } else { [] }
    :either(left, right) => effects(left, world)
      + if holds(left, world) { [] } else { effects(right, world) }
  }
}

// Says whether a short-circuit evaluation comes to a settled test that makes a call.
pub spec fn runs_inner_call(formula: Formula, world: Set<Int>) -> Bool {
  match formula {
    :constant(_) | :term(_) => false
    :constant_with_call(_) => true
    :negation(inner) => runs_inner_call(inner, world)
    :both(left, right) =>
      runs_inner_call(left, world) or (holds(left, world) and runs_inner_call(right, world))
    :either(left, right) =>
      runs_inner_call(left, world) or (not holds(left, world) and runs_inner_call(right, world))
  }
}

// Returns the condition under which such a test is evaluated, or none if there's no such test.
fn inner_call_condition(formula: Formula) -> Formula? {
  claim every world: Set<Int> {
    runs_inner_call(formula, world) == (result is some(condition) and holds(condition, world))
  }

  match formula {
    :constant(_) | :term(_) => none
    :constant_with_call(_) => Formula.constant(true)
    :negation(inner) => inner_call_condition(inner)
    :both(left, right) | :either(left, right) => {
      in_left = inner_call_condition(left)
      in_right = inner_call_condition(right) else return in_left
      goes_on: Formula = if formula is :both(_, _) { left } else { :negation(left) }
      Formula.either(in_left else :constant(false), :both(goes_on, in_right))
    }
  }
}

// Says whether simplifying, which drops those tests, may lose a call that would have run.
pub fn may_run_inner_call(formula: Formula, facts: [Formula]) -> Bool {
  claim every world: Set<Int> {
    if all_hold(facts, world) and runs_inner_call(formula, world) { result }
  }

  inner_call_condition(formula) is some(condition) and decide(condition, facts) != false
}

// Says that `simpler` can stand in for `original` wherever the facts hold.
pub spec fn can_replace(simpler: Formula, original: Formula, facts: [Formula]) -> Bool {
  every world: Set<Int> {
    if all_hold(facts, world) {
      holds(simpler, world) == holds(original, world)
        and effects(simpler, world) == effects(original, world)
    }
  }
}

// Drops the parts of a formula that can't affect it. An operand is only ever judged by those to its
// left, so a guard such as the `p` of `p && p.x` is never dropped in favor of what it protects.
pub fn simplify(formula: Formula, edit facts: List<Formula>) -> Formula {
  claim facts == old facts
  claim can_replace(result, formula, facts)

  simpler: Formula = match formula {
    :constant(_) | :term(_) => formula
    :constant_with_call(value) => :constant(value)
    :negation(inner) => negate(simplify(inner, edit facts))
    :both(left, right) => simplify_both(left, right, edit facts)
    :either(left, right) => simplify_either(left, right, edit facts)
  }

  if not simpler.has_effect() and decide(simpler, facts) is some(value) { return :constant(value) }
  simpler
}

fn simplify_both(left: Formula, right: Formula, edit facts: List<Formula>) -> Formula {
  claim facts == old facts
  claim can_replace(result, :both(left, right), facts)

  first = simplify(left, edit facts)
  if decide(first, facts) == false { return first }
  facts.push(first)
  second = simplify(right, edit facts)
  _ = facts.pop()
  if first is :constant(true) { return second }
  if second is :constant(true) { return first }
  if second is :constant(false) and not first.has_effect() { return second }
  :both(first, second)
}

fn simplify_either(left: Formula, right: Formula, edit facts: List<Formula>) -> Formula {
  claim facts == old facts
  claim can_replace(result, :either(left, right), facts)

  first = simplify(left, edit facts)
  if decide(first, facts) == true { return first }
  facts.push(negate(first))
  second = simplify(right, edit facts)
  _ = facts.pop()
  if first is :constant(false) { return second }
  if second is :constant(false) { return first }
  if second is :constant(true) and not first.has_effect() { return second }
  :either(first, second)
}
