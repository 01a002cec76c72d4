// Generated formulas have only four terms, so that terms repeat and every world can be tried.
type Name = a | b | c | d

type Sample =
  | constant(Bool)
  | term(Name)
  | negation(Sample)
  | both(Sample, Sample)
  | either(Sample, Sample)

fn term(id: Int) -> Formula { :term(Term { id, has_effect: false }) }

fn Sample.formula(self) -> Formula {
  match self {
    :constant(value) => :constant(value)
    :term(name) => term(Int(name))
    :negation(inner) => :negation(inner.formula())
    :both(left, right) => :both(left.formula(), right.formula())
    :either(left, right) => :either(left.formula(), right.formula())
  }
}

// `world` has a bit for each name.
fn Sample.value(self, world: Int) -> Bool {
  match self {
    :constant(value) => value
    :term(name) => ((world >> Int(name)) & 1) == 1
    :negation(inner) => not inner.value(world)
    :both(left, right) => left.value(world) and right.value(world)
    :either(left, right) => left.value(world) or right.value(world)
  }
}

// The claims say that an answer is right. This says that there is one whenever there can be.
test "a small formula is decided exactly as by a truth table" (sample: Sample, fact: Sample) {
  var values = Set<Bool>()
  for world in 0..16 {
    if fact.value(world) { values.add(sample.value(world)) }
  }

  answer = decide(sample.formula(), [fact.formula()])
  if values.size == 1 { expect answer == values.has(true) }
  if values.size == 2 { expect answer is none }
}

test "facts are combined through the terms that they share" {
  facts: List<Formula> = [
    :either(:negation(term(1)), term(2)),
    :either(:negation(term(0)), term(1)),
    term(0),
  ]

  expect decide(term(2), facts) == true
  expect decide(term(2), facts[..2]) is none
}

test "a search that's too hard gives up" {
  // Twelve pigeons can't have one of eleven holes each, but showing it takes millions of steps.
  var formula = Formula.constant(true)
  for pigeon in 0..12 {
    var has_hole = Formula.constant(false)
    for hole in 0..11 {
      has_hole = :either(has_hole, term(pigeon * 11 + hole))
      for other in 0..pigeon {
        formula =
          :both(formula, :negation(:both(term(pigeon * 11 + hole), term(other * 11 + hole))))
      }
    }

    formula = :both(formula, has_hole)
  }

  expect decide(formula, []) is none
}

fn simplified(formula: Formula, facts: [Formula] = []) -> Formula {
  var known = copy facts
  simplify(formula, edit known)
}

fn Formula.has_constant(self) -> Bool {
  match self {
    :constant(_) | :constant_with_call(_) => true
    :term(_) => false
    :negation(inner) => inner.has_constant()
    :both(left, right) | :either(left, right) => left.has_constant() or right.has_constant()
  }
}

test "simplifying leaves no constant inside a formula, and never grows it" (sample: Sample) {
  simpler = simplified(sample.formula())
  expect simpler is :constant(_) or not simpler.has_constant()
  expect simpler.node_count() <= sample.formula().node_count()
}

test "an operand is dropped if the facts or the operands before it decide it" {
  expect simplified(:both(term(0), term(1)), [term(0)]) == term(1)
  expect simplified(:either(term(0), :both(term(0), term(1)))) == term(0)
  expect simplified(:both(term(0), :negation(term(0)))) == :constant(false)
}

test "a guard stays in front of what it protects" {
  guarded = Formula.both(term(0), term(1))
  expect simplified(:both(guarded, term(0))) == guarded
}

test "a call is kept if it would have run" {
  call = Formula.term(Term { id: 0, has_effect: true })
  expect simplified(:both(call, :constant(false))) == :both(call, :constant(false))
  expect simplified(:both(:constant(false), call)) == :constant(false)
}
