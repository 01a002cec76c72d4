// The conditions of model.tests' random programs: how they're made, written, read and evaluated.
import random
import scan

// `level` is how tightly the text binds, as in `Condition.text`.
pub table Atom | text: Str                       | level: Int {
  on           | `isEnabled("on")`               | 4
  off          | `isEnabled("off")`              | 4
  gamma        | `isEnabled("gamma")`            | 4
  delta        | `isEnabled("delta")`            | 4
  beta         | `isEnabled("beta")`             | 4
  personal     | `flags.isEnabled("beta", user)` | 4
  on_for_user  | `flags.isEnabled("on", user)`   | 4
  on_for_next  | `isEnabled("on", next())`       | 4
  off_loaded   | `load().isEnabled("off")`       | 4
  on_setting   | `isEnabled("on", a = !a)`       | 4
  off_setting  | `isEnabled("off", a = !a)`      | 4
  beta_setting | `isEnabled("beta", a = !a)`     | 4
  a            | "a"                             | 4
  b            | "s.b"                           | 4
  call         | "next()"                        | 4
  small        | "n < 2"                         | 3
  one          | "n == 1"                        | 3
  yes          | "true"                          | 4
  no           | "false"                         | 4
}

pub type Condition =
  | atom(Atom)
  | negation(Condition)
  | both(Condition, Condition)
  | either(Condition, Condition)
  | equal(Condition, Condition)
  | unequal(Condition, Condition)
  | ternary(Condition, Condition, Condition)

pub data Vocabulary { atoms: List<Atom>, has_comparisons: Bool, has_ternaries: Bool }

// Has only a few atoms, so that they're often repeated.
pub fn random_vocabulary(edit rng: random.Rng, has_ternaries: Bool) -> Vocabulary {
  count = 1 + rng.below(4)
  atoms = List.filled_by(count, _ => Atom.all[rng.below(Atom.all.size)])
  Vocabulary { atoms, has_comparisons: true, has_ternaries }
}

pub fn random_condition(edit rng: random.Rng, vocabulary: Vocabulary, depth: Int) -> Condition {
  form_count = if vocabulary.has_ternaries {
    13
  } else if vocabulary.has_comparisons {
    12
  } else {
    10
  }

  choice = if depth == 0 { 0 } else { rng.below(form_count) }
  if choice < 4 {
    return :atom(vocabulary.atoms[rng.below(vocabulary.atoms.size)])
  }

  left = random_condition(edit rng, vocabulary, depth - 1)
  right = random_condition(edit rng, vocabulary, depth - 1)
  match choice {
    4 | 5 => :negation(left)
    6 | 7 => :both(left, right)
    8 | 9 => :either(left, right)
    10 => :equal(left, right)
    11 => :unequal(left, :atom(if rng.below(2) == 0 { :yes } else { :no }))
    else => :ternary(left, right, random_condition(edit rng, vocabulary, depth - 1))
  }
}

// Uses as few parentheses as it can. `level` is 0 for ?:, 1 for ||, 2 for &&, 3 for a comparison
// and 4 for !.
pub fn Condition.text(self, level: Int = 0) -> Text {
  (text, own_level) = match self {
    :atom(atom) => (Text(atom.text), atom.level)
    :negation(inner) => ("!{inner.text(4)}", 4)
    :equal(left, right) => ("{left.text(4)} == {right.text(4)}", 3)
    :unequal(left, right) => ("{left.text(4)} != {right.text(4)}", 3)
    :both(left, right) => ("{left.text(2)} && {right.text(2)}", 2)
    :either(left, right) => ("{left.text(1)} || {right.text(1)}", 1)
    :ternary(test, first, second) => ("{test.text(1)} ? {first.text()} : {second.text()}", 0)
  }

  if own_level < level { "({text})" } else { text }
}

fn read_level(edit input: scan.Scanner, level: Int) -> Condition {
  for atom in Atom.all {
    if atom.level == level and input.eat_token(atom.text) { return :atom(atom) }
  }

  if level == 4 {
    if input.eat_token("!") { return :negation(read_level(edit input, 4)) }
    if not input.eat_token("(") { panic("expected an operand") }
    inner = read_level(edit input, 0)
    if not input.eat_token(")") { panic("expected a closing parenthesis") }
    return inner
  }

  left = read_level(edit input, level + 1)
  if level == 3 and input.eat_token("==") { return :equal(left, read_level(edit input, 4)) }
  if level == 3 and input.eat_token("!=") { return :unequal(left, read_level(edit input, 4)) }
  if level == 2 and input.eat_token("&&") { return :both(left, read_level(edit input, 2)) }
  if level == 1 and input.eat_token("||") { return :either(left, read_level(edit input, 1)) }
  if not (level == 0 and input.eat_token("?")) { return left }
  first = read_level(edit input, 0)
  if not input.eat_token(":") { panic("expected a colon") }
  :ternary(left, first, read_level(edit input, 0))
}

pub fn read_condition(text: Str) -> Condition {
  enclosed = "({text})"  // The closing parenthesis shows that nothing is left over.
  var input = scan.new(enclosed)
  read_level(edit input, 4)
}

// `answers` has a bit for each of the next results of `next()`.
pub data State {
  gamma: Bool,
  delta: Bool,
  has_beta: Bool,
  a: Bool,
  b: Bool,
  n: Int,
  answers: Int,
  calls: Int = 0,
  skips_calls_in_tests: Bool = false,
}

pub const input_count = 256

pub fn State.new(input: Int) -> State {
  bits = [0, 1, 2, 3, 4].map(at => ((input >> at) & 1) != 0)
  State {
    gamma: bits[0],
    delta: bits[1],
    has_beta: bits[2],
    a: bits[3],
    b: bits[4],
    n: input % 3,
    answers: input >> 5,
  }
}

// Every call changes some variables, and switches between a user who has beta and one who doesn't.
pub fn State.call(edit self) -> Bool {
  @b = not @b
  @n = (@n + 1) % 3
  @has_beta = not @has_beta
  @calls += 1
  ((@answers >> (@calls % 3)) & 1) != 0
}

pub fn State.evaluate(edit self, condition: Condition) -> Bool {
  match condition {
    :negation(inner) => not @evaluate(inner)
    :both(left, right) => @evaluate(left) and @evaluate(right)
    :either(left, right) => @evaluate(left) or @evaluate(right)
    :equal(left, right) => @evaluate(left) == @evaluate(right)
    :unequal(left, right) => @evaluate(left) != @evaluate(right)
    :ternary(test, first, second) => if @evaluate(test) {
      @evaluate(first)
    } else {
      @evaluate(second)
    }
    :atom(:on | :on_for_user | :yes) => true
    :atom(:off | :no) => false
    :atom(:on_for_next | :off_loaded) => {
      if not @skips_calls_in_tests { _ = @call() }
      condition is :atom(:on_for_next)
    }
    :atom(:on_setting | :off_setting | :beta_setting) => {
      @a = not @a
      condition is :atom(:on_setting) or (condition is :atom(:beta_setting) and @has_beta)
    }
    :atom(:gamma) => @gamma
    :atom(:delta) => @delta
    :atom(:beta | :personal) => @has_beta
    :atom(:a) => @a
    :atom(:b) => @b
    :atom(:small) => @n < 2
    :atom(:one) => @n == 1
    :atom(:call) => @call()
  }
}
