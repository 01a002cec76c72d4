// Writes model.tests' random programs, as source code in any language and as a tree of steps.
import random
import ./language { Language }
import ./model_conditions { Condition, Vocabulary, random_condition, random_vocabulary }

// `flip` changes the variable a. `escape` leaves the nearest `escapable`, by its label.
pub type Action = work | flip | leave | throw | stop | skip | escape

// An Int is the number of a line.
pub type Step =
  | simple(Int, Action)
  | branch(List<Arm>, List<Step>)
  | twice(List<Step>)
  | repeat(Arm)
  | repeat_after(Arm)                   // do … while
  | choose(List<Case>, can_stop: Bool)  // a switch on n, which `break` leaves except in Rust
  | attempt(body: List<Step>, handler: List<Step>, finish: List<Step>)
  | callback(List<Step>)
  | escapable(List<Step>)

pub data Arm { line: Int, condition: Condition, body: List<Step> }
pub data Case { line: Int, body: List<Step>, falls_through: Bool }

// Where a statement stands: how much deeper it may nest, and what it may jump out of.
type Place { depth: Int, in_loop: Bool = false, in_switch: Bool = false, label: Int? = none }

type Form =
  | simple
  | branch
  | twice
  | repeat
  | repeat_after
  | choose
  | attempt
  | callback
  | escapable

// `pending` is the start of the next line, such as the `} else ` of `} else if`.
type Author {
  rng: random.Rng,
  language: Language,
  vocabulary: Vocabulary,
  has_only_flags: Bool,
  lines: List<Text> = [],
  pending: Text = "",
}

fn Author.one_in(edit self, count: Int) -> Bool { @rng.below(count) == 0 }

fn Author.is_terse(self) -> Bool { @language is :go | :rust }

fn Author.write(edit self, rest: Str) -> Int {
  @lines.push("{replace(edit @pending, "")}{rest}")
  @lines.size
}

fn Author.write_statement(edit self, code: Str) -> Int {
  @write(if @language.needs_semicolons or @one_in(2) { "{code};" } else { Text(code) })
}

// The end of a call that changes the variable a. An Atom is written as in Java.
pub table setting_in(language: Language) -> Str {
  :c or :go            => "&a)"
  :csharp              => "ref a)"
  :java or :javascript => "a = !a)"
  :rust                => "&mut a)"
}

fn Author.condition(edit self) -> (Condition, Text) {
  depth = @rng.below(3)
  condition = random_condition(edit @rng, @vocabulary, depth)
  text = condition.text().replace(setting_in(:java), setting_in(@language))
  (condition, if @is_terse() { text } else { "({text})" })
}

// Some calls end with what's a keyword elsewhere, which mustn't join them to the next line.
fn Author.call(edit self) -> Text {
  calls: List<Text> = match @language {
    :go => ["work()", "lock(m)", "with(x)", "x = work() + in"]
    :javascript => [
      "work()", "lock(m)", "await (p)", "yield", "x = work() as void", "x = work() + of",
    ]
    :csharp => ["work()", "x = work() || true ? default : throw e"]
    :c | :java => ["work()", "x = work() ? y : z"]
    :rust => ["work()"]
  }

  calls[@rng.below(calls.size)]
}

// Returns none if the action can't be taken there.
fn Author.code_for(edit self, action: Action, place: Place) -> Text? {
  match action {
    :work => if @has_only_flags { "work()" } else { @call() }
    :flip => "a = !a"
    :leave => "return"
    :throw => if @is_terse() { none } else { "throw e" }
    :stop => if place.in_loop or place.in_switch { "break" } else { none }
    :skip => if place.in_loop { "continue" } else { none }
    :escape => match @language {
      :c | :csharp | :go => "goto l{try place.label}"
      :java | :javascript => "break l{try place.label}"
      :rust => "break 'l{try place.label}"
    }
  }
}

fn Author.simple(edit self, place: Place) -> Step {
  loop {
    action: Action = if @has_only_flags or @one_in(3) {
      :work
    } else {
      Action.all[@rng.below(Action.all.size)]
    }

    if @code_for(action, place) is some(code) { return :simple(@write_statement(code), action) }
  }
}

// Ends the pending line with a brace, and leaves the closing one pending.
fn Author.block(edit self, place: Place) -> List<Step> {
  if @language is not :go and @one_in(4) { _ = @write("") }
  _ = @write(" \{")
  steps = @steps(place)
  @pending = "} "
  steps
}

// `is_last` is false if an `else` follows, which a nested `if` without braces would take.
fn Author.body(edit self, place: Place, is_last: Bool = true) -> List<Step> {
  if @is_terse() or not @one_in(3) { return @block(place) }
  _ = @write("")
  [if is_last { @step(place, is_lone: true) } else { @simple(place) }]
}

fn Author.branch(edit self, place: Place) -> Step {
  var arms = List<Arm>(), count = 1
  while @one_in(3) { count += 1 }
  has_else = @one_in(2)
  for index in 0..count {
    (condition, text) = @condition()
    @pending += if index == 0 { "if {text}" } else { "else if {text}" }
    line = @lines.size + 1
    arms.push(Arm { line, condition, body: @body(place, index == count - 1 and not has_else) })
  }

  if not has_else { return :branch(arms, []) }
  @pending += "else"
  :branch(arms, @body(place))
}

fn Author.twice(edit self, place: Place) -> Step {
  @pending = match @language {
    :go => "for i := 0; i < 2; i++"
    :rust => "for i in 0..2"
    :c | :csharp | :java | :javascript => "for (i = 0; i < 2; i++)"
  }

  // What's known of a flag doesn't reach into a body without braces.
  :twice(if @has_only_flags { @block(place) } else { @body(place) })
}

fn Author.repeat(edit self, place: Place) -> Step {
  (condition, text) = @condition()
  @pending = if @language is :go { "for {text}" } else { "while {text}" }
  line = @lines.size + 1
  :repeat(Arm { line, condition, body: @body(place) })
}

fn Author.repeat_after(edit self, place: Place) -> Step {
  @pending = "do"
  body = @body(place)
  (condition, text) = @condition()
  :repeat_after(Arm { line: @write_statement("while {text}"), condition, body })
}

fn Author.choose(edit self, place: Place) -> Step {
  _ = @write(match @language {
    :go => "switch n \{"
    :rust => "match n \{"
    :c | :csharp | :java | :javascript => "switch (n) \{"
  })

  var cases = List<Case>()
  for value in 0..3 {
    line = @lines.size + 1
    if @language is :rust {
      @pending += if value < 2 { "{value} =>" } else { "_ =>" }
      cases.push(Case { line, body: @block(place), falls_through: false })
      continue
    }

    _ = @write(if value < 2 { "case {value}:" } else { "default:" })
    body = @steps(Place { ..place, in_switch: true })
    falls_through = @language is :c | :java | :javascript and @one_in(2)
    if not falls_through and @language is not :go { _ = @write_statement("break") }
    cases.push(Case { line, body, falls_through })
  }

  @pending += "}"
  :choose(cases, @language is not :rust)
}

fn Author.attempt(edit self, place: Place) -> Step {
  @pending = "try"
  body = @block(place)
  @pending += if @language is :javascript { "catch (e)" } else { "catch (Problem e)" }
  handler = @block(place)
  if @language is :c or @one_in(2) { return :attempt(body, handler, []) }
  @pending += "finally"
  :attempt(body, handler, @block(place))
}

fn Author.callback(edit self, place: Place) -> Step {
  @pending = match @language {
    :c => "later([&]()"
    :csharp => "later(() =>"
    :go => "later(func()"
    :java => "later(() ->"
    :javascript => if @one_in(2) { "later(() =>" } else { "later(function ()" }
    :rust => "later(||"
  }

  body = @block(Place { depth: place.depth })
  _ = @write_statement(")")
  :callback(body)
}

fn Author.escapable(edit self, place: Place) -> Step {
  label = @lines.size
  inner = Place { ..place, label }
  if @language is :c | :csharp | :go {
    _ = @write("")  // This keeps the next label's number different.
    body = @steps(inner)
    if @language is :c and @one_in(2) { @pending = "[[likely]] " }
    _ = @write("l{label}: ;")
    return :escapable(body)
  }

  @pending = if @language is :rust { "'l{label}:" } else { "l{label}:" }
  :escapable(if @one_in(2) { @block(inner) } else { @body(inner) })
}

// A lone step is the whole of a body without braces, so it has to be a single statement.
fn Author.can_write(self, form: Form, is_lone: Bool) -> Bool {
  match form {
    :simple | :branch | :twice => true
    :repeat | :choose | :callback => not @has_only_flags
    :repeat_after | :attempt => not (@has_only_flags or @is_terse())
    :escapable => not (@has_only_flags or (is_lone and @language is :c | :csharp))
  }
}

fn Author.step(edit self, place: Place, is_lone: Bool = false) -> Step {
  form: Form = if @one_in(3) { :branch } else { Form.all[@rng.below(Form.all.size)] }
  if place.depth == 0 or not @can_write(form, is_lone) { return @simple(place) }

  inner = Place { ..place, depth: place.depth - 1 }
  looping = Place { ..inner, in_loop: true }
  step = match form {
    :simple => @simple(place)
    :branch => @branch(inner)
    :twice => @twice(looping)
    :repeat => @repeat(looping)
    :repeat_after => @repeat_after(looping)
    :choose => @choose(inner)
    :attempt => @attempt(inner)
    :callback => @callback(inner)
    :escapable => @escapable(inner)
  }

  if not @pending.is_empty() {
    _ = @write(if @is_terse() and @one_in(2) { ";" } else { "" })
  }

  step
}

// The first step usually nests, since most facts last only until a statement has run.
fn Author.steps(edit self, place: Place) -> List<Step> {
  var steps = List<Step>()
  for index in 0..1 + @rng.below(3) {
    steps.push(if @one_in(if index == 0 { 8 } else { 2 }) { @simple(place) } else { @step(place) })
  }

  steps
}

pub data Program { lines: List<Text>, steps: List<Step> }

// With `has_only_flags`, conditions test only settled and steady flags, and every statement is a
// call, a branch or a counted loop.
pub fn random_program(seed: u32, language: Language, has_only_flags: Bool = false) -> Program {
  var rng = random.new(seed)
  vocabulary = if has_only_flags {
    Vocabulary { atoms: [:on, :off, :gamma, :delta], has_comparisons: false, has_ternaries: false }
  } else {
    random_vocabulary(edit rng, has_ternaries: language is not :go | :rust)
  }

  var author = Author { rng, language, vocabulary, has_only_flags }
  steps = author.steps(Place { depth: 4 })
  Program { lines: author.lines, steps }
}
