// Writes random programs, runs them on every input, and compares what happens with the report. The
// model shares no code with the checker, and reads the report as text.
import random
import ./checker { Checker }
import ./flag_tests { Syntax }
import ./language { Language }
import ./lexer { InvalidSource }
import ./model_conditions {
  Condition, State, Vocabulary, flags, input_count, random_condition, read_condition,
}
import ./register

// Each case holds its line. `flip` changes the variable a, and `twice` is a loop.
type Step = work(Int) | flip(Int) | leave(Int) | twice(List<Step>) | branch(List<Arm>, List<Step>)

type Arm { line: Int, condition: Condition, body: List<Step> }

// With `has_only_flags`, a program has no flags in rollout, variables, calls in conditions or
// returns.
type Author { rng: random.Rng, language: Language, has_only_flags: Bool, lines: List<Text> = [] }

fn Author.write(edit self, line: Str) -> Int {
  @lines.push(line)
  @lines.size
}

fn Author.write_simple(edit self, code: Str) -> Int {
  has_semicolon = @language is not :go | :javascript or @rng.below(2) == 0
  @write(if has_semicolon { "{code};" } else { Text(code) })
}

fn Author.condition(edit self) -> Condition {
  vocabulary: Vocabulary = if @has_only_flags {
    :only_flags
  } else if @language is :go | :rust {
    :no_ternaries
  } else {
    :everything
  }

  random_condition(edit @rng, vocabulary, 2)
}

fn Author.simple_step(edit self) -> Step {
  match if @has_only_flags { 0 } else { @rng.below(3) } {
    0 => :work(@write_simple("work()"))
    1 => :flip(@write_simple("a = !a"))
    else => :leave(@write_simple("return"))
  }
}

// Ends `header`'s line, and writes a body. A closing brace is left in `header` for the next line.
fn Author.body(edit self, edit header: Text, depth: Int) -> List<Step> {
  if @language is not :go | :rust and @rng.below(4) == 0 {
    _ = @write(replace(edit header, ""))
    return [@simple_step()]
  }

  _ = @write("{replace(edit header, "} ")} \{")
  @steps(depth - 1)
}

fn Author.branch(edit self, depth: Int) -> Step {
  var arms = List<Arm>(), otherwise = List<Step>(), header = ""
  loop {
    condition = @condition()
    header += if @language is :go | :rust {
      "if {condition.text()}"
    } else {
      "if ({condition.text()})"
    }

    line = @lines.size + 1
    arms.push(Arm { line, condition, body: @body(edit header, depth) })
    if @rng.below(3) > 0 { break }
    header += "else "
  }

  if @rng.below(2) == 0 {
    header += "else"
    otherwise = @body(edit header, depth)
  }

  _ = @write(header)
  :branch(arms, otherwise)
}

fn Author.twice(edit self, depth: Int) -> Step {
  _ = @write(match @language {
    :go => "for i := 0; i < 2; i++ \{"
    :rust => "for i in 0..2 \{"
    :c | :csharp | :java | :javascript => "for (i = 0; i < 2; i++) \{"
  })

  body = @steps(depth - 1)
  _ = @write("}")
  :twice(body)
}

fn Author.steps(edit self, depth: Int) -> List<Step> {
  var steps = List<Step>()
  count = 1 + @rng.below(3)
  for _ in 0..count {
    choice = if depth == 0 { 9 } else { @rng.below(10) }
    steps.push(
      if choice < 6 { @branch(depth) } else if choice == 6 { @twice(depth) } else { @simple_step() }
    )
  }

  steps
}

type Report {
  dead: Set<Int> = Set(),
  replacements: Map<Int, Condition> = Map(),
  values: Map<Int, Bool> = Map(),
}

fn read_report(entries: [Text]) -> Report {
  var report = Report {}
  for entry in entries {
    (place, some(rest)) = entry[1..].cut_text(": ") else panic("expected a place")
    (kind, some(detail)) = rest.cut_text(": ") else panic("expected a kind")
    (first, last) = place.cut('-')
    line = first.to_int() else panic("expected whole lines")
    if kind == "dead code" {
      for dead in line..=(last?.to_int() else line) { report.dead.add(dead) }
      continue
    }

    if kind != "simplify" { report.values[line] = kind == "always true" }
    replacement = detail.cut_text("==>").1
      else detail.cut_text("effects: ").1?.strip_suffix(")")
      else kind.trim_prefix("always ")

    report.replacements[line] = read_condition(replacement)
  }

  report
}

type Run { state: State, reached: Set<Int> = Set(), wrong: Set<Int> = Set() }

fn Run.takes(edit self, arm: Arm, report: Report) -> Bool {
  @reached.add(arm.line)
  var other = copy @state
  value = @state.evaluate(arm.condition)
  if report.values.get(arm.line) == not value { @wrong.add(arm.line) }
  if report.replacements.get(arm.line) is some(replacement) {
    other_value = other.evaluate(replacement)
    if other_value != value or other != @state { @wrong.add(arm.line) }
  }

  value
}

// Returns false if the program returned.
fn Run.perform(edit self, steps: [Step], report: Report) -> Bool {
  for step in steps {
    match step {
      :work(line) | :flip(line) | :leave(line) => {
        @reached.add(line)
        if step is :work(_) { _ = @state.call() }
        if step is :flip(_) { @state.a = not @state.a }
        if step is :leave(_) { return false }
      }
      :twice(body) => if not (@perform(body, report) and @perform(body, report)) { return false }
      :branch(arms, otherwise) => {
        taken = arms.find_where(arm => @takes(arm, report))
        body = if taken is some(index) { arms[index].body } else { otherwise }
        if not @perform(body, report) { return false }
      }
    }
  }

  true
}

type Trial { lines: List<Text>, report: Report, run: Run }

fn trial(seed: u32, language: Language, has_only_flags: Bool) -> Trial {
  var author = Author { rng: random.new(seed), language, has_only_flags }
  program = author.steps(3)
  var checker = Checker(register.parse(flags), Syntax {})
  report = read_report(checker.check("", author.lines.join("\n"), language))

  var run = Run { state: State(0) }
  for input in 0..input_count {
    run.state = State(input)
    _ = run.perform(program, report)
  }

  Trial { lines: author.lines, report, run }
}

test "no line that runs is called dead, and each suggestion acts as the original does" (
  seed: u32,
  language: Language,
) {
  Trial { report, run, .. } = trial(seed, language, has_only_flags: false)
  expect run.reached.intersection(report.dead).is_empty()
  expect run.wrong.is_empty()
}

test "if conditions test only steady flags, a line is called dead exactly if it never runs" (
  seed: u32,
  language: Language,
) {
  Trial { lines, report, run } = trial(seed, language, has_only_flags: true)
  expect run.wrong.is_empty()
  for index, line in lines {
    if line.starts_with("work") {
      expect report.dead.has(index + 1) != run.reached.has(index + 1)
    }
  }
}

// A program's conditions are small, so that they overlap. These are deeper, to mix the operators.
test "a suggestion for a deep condition acts as the original does" (seed: u32) {
  var rng = random.new(seed), checker = Checker(register.parse(flags), Syntax {})
  for _ in 0..10 {
    condition = random_condition(edit rng, :everything, 5)
    report = read_report(checker.check("", "if ({condition.text()}) \{}", :c))
    for input in 0..input_count {
      var run = Run { state: State(input) }
      _ = run.takes(Arm { line: 1, condition, body: [] }, report)
      expect run.wrong.is_empty()
    }
  }
}

// Damages a valid program by replacing tokens. Brackets are left alone, or it would only be
// refused.
test "code that makes no sense doesn't crash the checker" (seed: u32, language: Language) {
  words = [
    "if",
    "else",
    "while",
    "for",
    "do",
    "case",
    "default",
    "return",
    "switch",
    "x",
    ":",
    ";",
    "!",
    "&&",
    "||",
    "<",
    ">",
    ".",
    "==",
    "()",
    "\{}",
    "\n",
    "\n#if X\n",
    "\n#else\n",
    "\n#endif\n",
    "",
  ]

  var author = Author { rng: random.new(seed), language, has_only_flags: false }, code = ""
  _ = author.steps(3)
  for line in author.lines {
    for word in line.words() {
      is_replaced = author.rng.below(4) == 0
      if is_replaced { code += "{words[author.rng.below(words.size)]} " }
      if not is_replaced or word.bytes.any(byte => byte is '(' | ')' | '{' | '}') {
        code += "{word} "
      }
    }

    code += "\n"
  }

  var checker = Checker(register.parse(flags), Syntax {})
  entries = checker.check("", code, language) catch InvalidSource(_) {
    // An `#else` can unbalance the brackets, since only one branch is compiled.
    expect language is :c | :csharp and code.contains("#else")
    return
  }

  expect checker.finding_count == entries.size
}
