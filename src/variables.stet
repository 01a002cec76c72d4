// Finds the variables that hold a settled flag's answer, and where each can be relied on.
import ./bindings { Names, follows_type, is_bare_word }
import ./declarations { makes_dynamic_scope }
import ./destructuring { go_list_start }
import ./directives { macro_at }
import ./flag_tests { FlagTest }
import ./initializers { Initializer, initializers }
import ./jumps { is_named_label }
import ./outline { Clause }
import ./references { is_imported, may_be_referenced, plain_types }
import ./register { Register }
import ./statements { statement_end }
import ./tokens { Source, Span }

// Nothing in `block` may change it, and it has its value throughout `reach`.
type Variable { name_at: Int, value: Bool, block: Span, reach: Span }

fn settled_answers(source: Source, register: Register, tests: [FlagTest]) -> Map<Span, Bool> {
  claim every span, answer in result {
    any test in tests {
      test.span == span and test.flag is :one(name) and register.settled_value(name) == answer
    }
  }

  var answers = Map<Span, Bool>()
  for test in tests {
    if test.settled_value(register) is some(value) and not test.is_optional(source) {
      answers[test.span] = value
    }
  }

  answers
}

fn evaluate(source: Source, answers: Map<Span, Bool>, whole: Span) -> Bool? {
  var value = whole, is_negated = false
  while not value.is_empty() {
    if answers.get(value) is some(answer) { return answer != is_negated }
    if source.reads_any(value.start, ["!", "await"]) {
      if source.reads(value.start, "!") { is_negated = not is_negated }
      value.start += 1
    } else if source.reads(value.start, "(") and source.after(value.start) == value.end {
      value = source.inside(value.start)
    } else {
      break
    }
  }

  none
}

fn declares_variables(source: Source, clause: Clause, head: Span) -> Bool {
  if head.is_empty() { return false }
  if source.language is :javascript and source.reads(head.end - 1, "const") { return true }
  clause.function is not none and clause.container is none and match source.language {
    :c | :csharp => source.has_outer(head, plain_types)
      and source.find_outer(head, at => {
        not (source.reads_any(at, plain_types)
          or source.reads_any(at, ["?", "[", "const", "constexpr", "static"]))
      }) is none
    :go => source.reads_any(head.start, [":=", "const", "var"])
    :java => follows_type(source, head.end)
    :javascript => source.reads(head.end - 1, "let")
    :rust => source.excerpt(head) is "const" | "let" | "let mut"
  }
}

// Returns where a Go statement ends, from somewhere in its header.
fn go_statement_end(source: Source, rest: Span) -> Int? {
  source.after(try source.find_outer(rest, at => {
    next = source.after(at)
    source.reads(at, "\{")
      and (next == rest.end or source.reads(next, ";") or source.starts_line(next))
  }))
}

// A variable in a statement's header has that statement as its block.
fn block_of(names: Names, clause: Clause, name_at: Int) -> Span? {
  source = names.source
  if source.language is :go {
    if source.reads(clause.open, "(") { return names.outline.clause_at(clause.open).case }
    start = go_list_start(source, name_at, clause.span)
    if not source.reads_any(start - 1, ["for", "if", "switch"]) { return clause.case }
    return Span {
      start,
      end: try go_statement_end(source, Span { ..clause.case, start: clause.span.end }),
    }
  }

  if clause.open < 0 { return source.whole() }
  if source.reads(clause.open, "\{") { return source.inside(clause.open) }
  (keyword, body) = (clause.open - 1, source.after(clause.open))
  if not (source.reads(keyword, "if")
      or (source.is_keyword(keyword, ["for", "switch"]) and source.reads(body, "\{"))) {
    return none
  }

  rest = Span { ..names.outline.clause_at(keyword).case, start: keyword }
  Span { ..rest, end: try statement_end(source, rest) }
}

fn read_variable(
  names: Names,
  answers: Map<Span, Bool>,
  clause: Clause,
  initializer: Initializer,
) -> Variable? {
  source = names.source
  name_at = initializer.name_at
  value = try evaluate(source, answers, initializer.value)
  if not (names.bindings.has(name_at) and declares_variables(source, clause, initializer.head)) {
    return none
  }

  block = try block_of(names, clause, name_at)

  // A C switch can jump past the declaration.
  end = if source.language is :c and source.reads(clause.open, "\{") {
    clause.case.end
  } else {
    block.end
  }

  Variable { name_at, value, block, reach: Span { start: initializer.value.end, end } }
}

// The places have to be in order.
fn within(places: [Int], span: Span) -> [Int] {
  claim if places.is_sorted() {
    every at in places {
      if span.start <= at < span.end { result.has(at) }
    }
  }

  rest = places[places.partition_point(at => at < span.start)..]
  rest[..rest.partition_point(at => at < span.end)]
}

// The tokens that spell one name.
type Mentions {
  all: List<Int> = [],
  changes: List<Int> = [],  // those that may declare or change it
  receivers: List<Int> = [],
  is_field: Bool = false,
}

// Where a file has each thing that can make a variable unreliable.
type Hazards {
  mentions: Map<Text, Mentions>,
  macro_words: Set<Text> = Set(),
  dynamic_scopes: List<Int> = [],
  class_members: List<Int> = [],
  refs: List<Int> = [],
  gotos: List<Int> = [],
  labels: List<Int> = [],
}

spec fn may_change(names: Names, at: Int, name: Text) -> Bool {
  names.source.kind(at) == :word and names.source.name(at) == name and names.bindings.has(at)
}

// Says whether the changes before `end` are all listed, in order.
spec fn Hazards.cover(self, names: Names, end: Int) -> Bool {
  every name, mentions in @mentions {
    mentions.changes.is_sorted()
      and (every at in mentions.changes { at < end })
      and every at in 0..end {
        if may_change(names, at, name) { mentions.changes.has(at) }
      }
  }
}

fn Hazards.note(edit self, names: Names, at: Int) {
  proved require @cover(names, at)
  claim @cover(names, at + 1)

  source = names.source
  if source.language is :c and macro_at(source, at) is some(macro) {
    @macro_words.extend(macro.body_words + [macro.name])
  }

  is_member = names.outline.clause_at(at).container is not none
  if is_member { @class_members.push(at) }
  if source.kind(at) != :word { return }
  if makes_dynamic_scope(source, at) { @dynamic_scopes.push(at) }
  if source.reads(at, "ref") { @refs.push(at) }
  if source.reads(at, "goto") { @gotos.push(at) }
  if is_named_label(source, at) { @labels.push(at) }

  edit mentions = @mentions.get(source.name(at)) else return
  is_bare = is_bare_word(source, at)
  if is_bare { mentions.all.push(at) }
  if is_bare and source.reads(at + 1, ".") { mentions.receivers.push(at) }
  if is_member and names.bindings.has(at) { mentions.is_field = true }
  if names.bindings.has(at)
      or is_imported(names, at)
      or (is_bare and may_be_referenced(names, at)) {
    mentions.changes.push(at)
  }
}

fn Hazards.threaten(self, names: Names, variable: Variable) -> Bool {
  proved require @cover(names, names.source.tokens.size)

  // No variable is relied on if its block declares its name again or assigns to it.
  claim result or every at in variable.block.start..variable.block.end {
    at == variable.name_at or not may_change(names, at, names.source.name(variable.name_at))
  }

  source = names.source
  block = variable.block
  mentions = @mentions[source.name(variable.name_at)]
  within(mentions.changes, block).any(at => at != variable.name_at) or match source.language {
    :c => @macro_words.has(source.name(variable.name_at))
      or (not within(@labels, variable.reach).is_empty()
        and names.outline.clause_at(variable.name_at).function is some(function)
        and within(@gotos, function).size > within(@gotos, variable.reach).size)
    :csharp | :go => false

    // A class in the block may inherit the field, which then hides the variable.
    :java => mentions.is_field and not within(@class_members, block).is_empty()
    :javascript => not within(@dynamic_scopes, block).is_empty()

    // A method or a destructuring may borrow it.
    :rust => source.reads(variable.name_at - 1, "mut")
      and not (within(mentions.receivers, block).is_empty() and within(@refs, block).is_empty())
  }
}

// Returns the value of each token that reads such a variable.
pub fn find_settled_reads(names: Names, register: Register, tests: [FlagTest]) -> Map<Int, Bool> {
  source = names.source
  answers = settled_answers(source, register, tests)
  var reads = Map<Int, Bool>()
  if answers.is_empty() { return reads }
  variables = names.outline.clauses.flat_map(clause => {
    initializers(source, clause)
      .filter_map(initializer => read_variable(names, answers, clause, initializer))
  })

  var hazards = Hazards {
    mentions: Map.of(variables, variable => (source.name(variable.name_at), Mentions {})),
  }

  for at in 0..source.tokens.size { hazards.note(names, at) }

  for variable in variables {
    if hazards.threaten(names, variable) { continue }
    is_always_declared = source.are_compiled_together(variable.name_at, variable.block.end - 1)
    for at in within(hazards.mentions[source.name(variable.name_at)].all, variable.reach) {
      if is_always_declared or source.are_compiled_together(variable.name_at, at) {
        reads[at] = variable.value
      }
    }
  }

  reads
}
