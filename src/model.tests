// Writes random programs, runs them on every input, and compares what happens with the report. The
// model shares no code with the checker, and reads the report as text.
import random
import ./checker { Checker }
import ./flag_tests { Syntax }
import ./language { Language }
import ./lexer { InvalidSource }
import ./model_conditions {
  State, input_count, random_condition, random_vocabulary, read_condition, Condition,
}
import ./model_programs { Arm, Case, Program, Step, random_program, setting_in }
import ./register { KeepPattern, Register }
import ./reports { flags, new_checker, whole_report }

type Report {
  dead: Set<Int> = Set(),
  replacements: Map<Int, Condition> = Map(),
  values: Map<Int, Bool> = Map(),
  warned: Set<Int> = Set(),
}

// A line that's only partly called dead counts as dead, since each has just one statement.
fn line_of(position: Str) -> Int { position.cut(':').0.to_int() else panic("expected a line") }

fn read_report(entries: [Text]) -> Report {
  var report = Report {}
  for entry in entries {
    finding = entry.trim_suffix(" (drops a call inside a flag test)")
    (place, some(rest)) = finding[1..].cut_text(": ") else panic("expected a place")
    (kind, some(detail)) = rest.cut_text(": ") else panic("expected a kind")
    (first, last) = place.cut('-')
    line = line_of(first)
    if kind == "dead code" {
      for dead in line..=line_of(last else first) { report.dead.add(dead) }
      continue
    }

    if finding != entry { report.warned.add(line) }
    if kind != "simplify" { report.values[line] = kind == "always true" }
    replacement = detail.cut_text("==>").1
      else detail.cut_text("effects: ").1?.strip_suffix(")")
      else kind.trim_prefix("always ")

    report.replacements[line] = read_condition(replacement)
  }

  report
}

type Run {
  state: State,
  callbacks: List<List<Step>> = [],
  reached: Set<Int> = Set(),
  wrong: Set<Int> = Set(),
}

// How a step ends. A run is abandoned if a loop seems endless.
type Outcome = finished | returned | thrown | stopped | skipped | escaped | abandoned

fn Run.takes(edit self, arm: Arm, report: Report) -> Bool {
  @reached.add(arm.line)
  if report.replacements.get(arm.line) is some(replacement) {
    // A warning excuses the calls inside tests of flags, and nothing else.
    var original = State { ..@state, skips_calls_in_tests: report.warned.has(arm.line) }
    var other = copy original
    agrees = original.evaluate(arm.condition) == other.evaluate(replacement)
    if not agrees or other != original { @wrong.add(arm.line) }
  }

  value = @state.evaluate(arm.condition)
  if report.values.get(arm.line) == not value { @wrong.add(arm.line) }
  value
}

// Runs a loop's body once, and returns the loop's outcome if that ends it.
fn Run.iterate(edit self, body: [Step], report: Report) -> Outcome? {
  match @perform_all(body, report) {
    :finished | :skipped => none
    :stopped => :finished
    other => other
  }
}

fn Run.repeat(edit self, arm: Arm, tests_first: Bool, report: Report) -> Outcome {
  for round in 0..4 {
    if (tests_first or round > 0) and not @takes(arm, report) { return :finished }
    if @iterate(arm.body, report) is some(outcome) { return outcome }
  }

  :abandoned
}

fn Run.choose(edit self, cases: [Case], can_stop: Bool, report: Report) -> Outcome {
  for case in cases[@state.n..] {
    @reached.add(case.line)
    outcome = @perform_all(case.body, report)
    if outcome is :stopped and can_stop { break }
    if outcome is not :finished or not case.falls_through { return outcome }
  }

  :finished
}

fn Run.perform(edit self, step: Step, report: Report) -> Outcome {
  match step {
    :simple(line, action) => {
      @reached.add(line)
      match action {
        :work => _ = @state.call()
        :flip => @state.a = not @state.a
        :leave => return :returned
        :throw => return :thrown
        :stop => return :stopped
        :skip => return :skipped
        :escape => return :escaped
      }

      :finished
    }
    :branch(arms, otherwise) => {
      taken = arms.find_where(arm => @takes(arm, report))
      @perform_all(if taken is some(index) { arms[index].body } else { otherwise }, report)
    }
    :twice(body) => @iterate(body, report) else @iterate(body, report) else :finished
    :repeat(arm) => @repeat(arm, true, report)
    :repeat_after(arm) => @repeat(arm, false, report)
    :choose(cases, can_stop) => @choose(cases, can_stop, report)
    :attempt(body, handler, finish) => {
      var outcome = @perform_all(body, report)
      if outcome is :thrown { outcome = @perform_all(handler, report) }
      if outcome is :abandoned { return outcome }
      last = @perform_all(finish, report)
      if last is :finished { outcome } else { last }
    }
    :callback(body) => {
      @callbacks.push(body)
      :finished
    }
    :escapable(body) => {
      outcome = @perform_all(body, report)
      if outcome is :escaped { :finished } else { outcome }
    }
  }
}

fn Run.perform_all(edit self, steps: [Step], report: Report) -> Outcome {
  for step in steps {
    outcome = @perform(step, report)
    if outcome is not :finished { return outcome }
  }

  :finished
}

// Callbacks run after the program, and so much later that even a steady flag has been switched.
fn Run.perform_program(edit self, steps: [Step], report: Report) {
  _ = @perform_all(steps, report)
  while @callbacks.pop() is some(body) {
    @state.gamma = not @state.gamma
    _ = @perform_all(body, report)
  }
}

type Trial { lines: List<Text>, report: Report, run: Run }

fn trial(seed: u32, language: Language, has_only_flags: Bool) -> Trial {
  try_program(random_program(seed, language, has_only_flags), language, register.parse(flags))
}

fn try_program(program: Program, language: Language, known: Register) -> Trial {
  var checker = Checker(known, Syntax {})
  entries = checker.check("", program.lines.join("\n"), language)
  report = read_report(entries.map(entry => entry.replace(setting_in(language), setting_in(:java))))

  var run = Run { state: State(0) }
  for input in 0..input_count {
    run.state = State(input)
    run.perform_program(program.steps, report)
  }

  Trial { lines: program.lines, report, run }
}

test "no line that runs is called dead, and each suggestion acts as the original does" (
  seed: u32,
  language: Language,
) {
  // Most slips show in only a few programs, so each run tries many.
  var rng = random.new(Int(seed) * Language.all.size + Int(language))
  for _ in 0..50 {
    Trial { lines, report, run } = trial(u32(rng.below(1 << 32)), language, has_only_flags: false)
    mistakes = run.reached.intersection(report.dead).union(run.wrong).keys()
    expect mistakes.map(line => "line {line} of\n{lines.join("\n")}").first() == none
  }
}

// Without this, the test above could pass on programs in which nothing is ever found.
test "the random programs have dead lines and suggestions, and lines that run" {
  language = each(Language.all)
  trials = List.filled_by(100, seed => trial(u32(seed), language, has_only_flags: false))
  expect trials.count(trial => not trial.report.dead.is_empty()) >= 30
  expect trials.count(trial => not trial.report.replacements.is_empty()) >= 30
  expect trials.sum(trial => trial.run.reached.size) >= 500
}

test "if conditions test only steady flags, a line is called dead exactly if it never runs" (
  seed: u32,
  language: Language,
) {
  Trial { lines, report, run } = trial(seed, language, has_only_flags: true)
  expect run.wrong.is_empty()
  for index, line in lines {
    if line.starts_with("work") {
      expect report.dead.has(index + 1) != run.reached.has(index + 1)
    }
  }
}

// Every call in a run switches beta, whatever the register says of it.
test "switching a permanent flag makes no finding wrong" (seed: u32, language: Language) {
  var rng = random.new(seed)
  for states in ["on,on", "off,off", "on,off"] {
    var known = register.parse(flags.replace("beta,on,50%", "beta,{states}"))
    known.keep(["beta"])
    for _ in 0..5 {
      program = random_program(u32(rng.below(1 << 32)), language)
      Trial { report, run, .. } = try_program(program, language, known)
      expect run.reached.intersection(report.dead).is_empty() and run.wrong.is_empty()
    }
  }
}

test "a permanent flag gets the same report as one in rollout" (seed: u32, language: Language) {
  var rng = random.new(seed), patterns = List<KeepPattern>(), rows = List<Text>()
  for index, row in flags.lines() {
    name = row.cut(',').0
    is_kept = index > 0 and rng.below(2) == 0
    if is_kept {
      patterns.push(if rng.below(2) == 0 { "{name}" } else { "{name[..2]}*" })
    }

    rows.push(if is_kept { "{name},on,50%" } else { Text(row) })
  }

  var known = register.parse(flags)
  known.keep(patterns)
  code = random_program(seed, language, has_only_flags: rng.below(2) == 0).lines.join("\n")
  syntax = Syntax { follows_names: true }
  expect whole_report(language, code, syntax, known)
    == whole_report(language, code, syntax, register.parse(rows.join("\n")))
}

// A program's conditions are small, so that they overlap. These are deeper, to mix the operators.
test "a suggestion for a deep condition acts as the original does" (seed: u32) {
  var rng = random.new(seed), checker = new_checker()
  for _ in 0..10 {
    vocabulary = random_vocabulary(edit rng, has_ternaries: true)
    condition = random_condition(edit rng, vocabulary, 5)
    report = read_report(checker.check("", "if ({condition.text()}) \{}", :c))
    for input in 0..input_count {
      var run = Run { state: State(input) }
      _ = run.takes(Arm { line: 1, condition, body: [] }, report)
      expect run.wrong.is_empty()
    }
  }
}

// Damages a valid program by replacing tokens. Brackets are left alone, or it would only be
// refused.
test "code that makes no sense doesn't crash the checker" (seed: u32, language: Language) {
  words = [
    "if",
    "else",
    "while",
    "for",
    "do",
    "case",
    "default",
    "return",
    "switch",
    "x",
    ":",
    ";",
    "!",
    "&&",
    "||",
    "<",
    ">",
    ".",
    "==",
    "()",
    "\{}",
    "\n",
    "\n#if X\n",
    "\n#else\n",
    "\n#endif\n",
    "",
  ]

  var rng = random.new(seed), code = ""
  for line in random_program(seed, language).lines {
    for word in line.words() {
      is_replaced = rng.below(4) == 0
      if is_replaced { code += "{words[rng.below(words.size)]} " }
      if not is_replaced or word.bytes.any(byte => byte is '(' | ')' | '{' | '}') {
        code += "{word} "
      }
    }

    code += "\n"
  }

  var checker = new_checker()
  entries = checker.check("", code, language) catch InvalidSource(_) {
    // An `#else` can unbalance the brackets, since only one branch is compiled.
    expect language is :c | :csharp and code.contains("#else")
    return
  }

  expect checker.finding_count == entries.size
}
