// Finds the names that destructuring binds, as in `let Some(a) =` and `a, b = f()`. A parameter
// list counts as a destructuring, and the new names of imports are found too.
import ./outline { Outline, angle_step }
import ./statements { closes_header }
import ./tokens { Source, Span }

fn precedes_value(source: Source, at: Int) -> Bool {
  source.is_keyword(at, ["case", "const", "do", "else", "return"]) or match source.language {
    :c | :java => false
    :csharp => source.is_keyword(at, ["await", "out", "ref", "var"])
    :go => source.is_keyword(at, ["var"])
    :javascript => source.is_keyword(at, ["async", "await", "delete", "let", "var", "yield"])
    :rust => source.is_keyword(at, ["async", "break", "if", "let", "move", "mut", "while"])
  }
}

// Says whether a bracket after this token would make a call or an index.
pub fn ends_value(source: Source, at: Int) -> Bool {
  match source.kind(at) {
    some(:word) => not precedes_value(source, at)
    some(:close) => not source.reads(at, "}") and not closes_header(source, at)
    some(:number | :string | :marked_string) => true
    else => false
  }
}

fn opens_javascript_parameters(source: Source, open: Int, clause: Span) -> Bool {
  next = source.after(open)
  if source.reads(next, "\{") {
    is_method_named_for =
      source.reads(open - 1, "for") and not source.has_outer(source.inside(open), [";", "in", "of"])
    return source.reads(open - 1, "catch")
      or is_method_named_for
      or not closes_header(source, next - 1)
  }

  // A colon begins a return type, except in `a ? (b) : c` and `a ? f(b) : c`.
  if not source.reads(next, ":") { return false }
  if source.reads(open - 1, "?") {
    return source.reads_any(up_to(source, Span { ..clause, start: next }, ["=>", "\{", "?"]).end, [
      "=>",
      "\{",
    ])
  }

  is_call = source.kind(open - 1) == :word
    and not source.reads_any(open - 1, ["async", "function"])
    and (source.reads_any(open - 2, ["await", "case", "new"])
      or (source.reads(open - 2, "#") and source.is_member_access(open - 3))
      or (source.kind(open - 2) == :symbol
        and not source.reads_any(open - 2, [",", ";", "*", "#", ">", ">>"])))

  not is_call
}

// A receiver, type parameters and results count too.
fn opens_go_parameters(source: Source, open: Int) -> Bool {
  var at = open - 1
  for _ in 0..4 {
    if source.reads(at, "func") { return true }
    if not (source.kind(at) == :word or source.reads_any(at, [")", "]"])) { return false }
    at = source.tokens[at].partner - 1
  }

  false
}

fn opens_destructuring(source: Source, open: Int, clause: Span) -> Bool {
  next = source.after(open)
  if source.reads(open, "[") and source.language is :c {
    return source.reads_any(open - 1, ["auto", "const", "&", "&&"])
  }

  if source.reads(next, "=") {
    return not (source.reads(open, "[") and ends_value(source, open - 1))
  }

  source.reads(open, "(") and match source.language {
    :c | :rust => false
    :csharp => source.reads_any(next, ["=>", "in"]) or source.reads(open - 1, "var")
    :go => opens_go_parameters(source, open)
    :java => source.reads(next, "->")
    :javascript => source.reads(next, "=>") or opens_javascript_parameters(source, open, clause)
  }
}

fn up_to(source: Source, span: Span, stops: [Str]) -> Span {
  Span { ..span, end: source.find_outer(span, at => source.reads_any(at, stops)) else span.end }
}

// Steps back from a match arm's `=>` to the end of the arm before it.
fn arm_start(source: Source, arrow: Int) -> Int {
  var start = arrow
  while source.tokens.get(start - 1) is some(token) and token.kind is not :open {
    if source.reads_any(start - 1, [",", ";", "=>"]) { break }
    if source.reads(start - 1, "}") and not source.reads_any(start, ["=>", "if", "|"]) { break }
    start = token.partner
  }

  start
}

// `rest` is what follows the token in its clause.
fn rust_destructuring(source: Source, at: Int, rest: Span) -> Span? {
  if source.is_keyword(at, ["let"]) { return up_to(source, rest, ["=", ":"]) }
  if source.is_keyword(at, ["for"]) {
    return Span { ..rest, end: try source.find_outer(rest, next => source.reads(next, "in")) }
  }

  if source.reads(at, "|") and not ends_value(source, at - 1) {
    return Span {
      ..rest,
      end: try source.find_outer(rest, next => source.reads_any(next, ["|", "||"])),
    }
  }

  if source.reads(at, "=>") {
    return up_to(source, Span { start: arm_start(source, at), end: at }, ["if"])
  }

  if not source.is_keyword(at, ["fn"]) { return none }
  var depth = 0
  source.inside(try source.find_outer(rest, next => {
    depth += angle_step(source, next)
    depth <= 0 and source.reads(next, "(")
  }))
}

// Returns the destructuring that this token begins or ends.
fn destructuring_beside(source: Source, at: Int, clause: Span) -> Span? {
  if source.kind(at) == :open {
    return if opens_destructuring(source, at, clause) { source.inside(at) } else { none }
  }

  rest = Span { start: at + 1, end: clause.end }
  match source.language {
    :go if source.reads_any(at, ["=", ":="]) => Span {
      start: go_list_start(source, at, clause),
      end: at,
    }
    :javascript
      if source.is_keyword(at, ["const", "let", "var"]) and not source.reads(at - 1, "as") => rest
    :javascript
      if source.is_keyword(at, ["of", "in"])
        and source.reads_any(clause.start - 2, ["for", "await"]) => Span {
          start: clause.start,
          end: at,
        }
    :rust => rust_destructuring(source, at, rest)
    else => none
  }
}

// Steps back from a Go assignment to the first of the things that it assigns to.
pub fn go_list_start(source: Source, operator: Int, clause: Span) -> Int {
  var start = operator
  while start > clause.start
      and not source.reads_any(start - 1, ["=", "case", "const", "for", "if", "switch", "var"]) {
    start = source.tokens[start - 1].partner
  }

  start
}

// Leaves out keys, types and default values, as in `{ key: name = value }: Type`.
fn add_names(source: Source, destructuring: Span, edit names: Set<Int>) {
  for item in source.split(destructuring, ",") {
    var target = up_to(source, item, [":", "="])
    if source.reads(destructuring.start - 1, "\{") and source.reads(target.end, ":") {
      target = up_to(source, Span { start: target.end + 1, end: item.end }, ["="])
    }

    var at = target.start
    while at < target.end
        and not (source.language is :javascript
          and source.reads_any(at, ["in", "of"])
          and target.start < at < target.end - 1) {
      if source.kind(at) == :word {
        is_type = source.is_member_access(at + 1)
          or source.reads_any(at + 1, ["<", ">", ">>"])
          or (source.kind(at + 1) == :open and at + 1 < target.end and source.language is not :go)
        if not is_type { names.add(at) }
      } else if source.kind(at) == :open
          and (source.language is :csharp | :rust or not ends_value(source, at - 1)) {
        add_names(source, source.inside(at), edit names)
      }

      at = source.after(at)
    }
  }
}

// The span begins at the `<` of a Rust item.
fn add_type_parameters(source: Source, span: Span, edit names: Set<Int>) {
  var depth = 0
  for at in span.start..span.end {
    depth += angle_step(source, at)
    if depth <= 0 { return }
    if depth == 1 and source.reads_any(at, ["<", ","]) { names.add(at + 1) }
  }
}

pub fn begins_import(source: Source, at: Int) -> Bool {
  match source.language {
    :javascript => (source.is_keyword(at, ["import"]) and not source.reads_any(at + 1, ["(", "."]))
      or (source.is_keyword(at, ["export"]) and source.reads_any(at + 1, ["\{", "*"]))
    :rust => source.is_keyword(at, ["use"])
      or (source.reads(at, "extern") and source.reads(at + 1, "crate"))
    :c | :csharp => source.is_keyword(at, ["using"])
    :go | :java => source.is_keyword(at, ["import"])
  }
}

pub fn find_destructured_names(source: Source, outline: Outline) -> Set<Int> {
  var names = Set<Int>()
  for at in 0..source.tokens.size {
    clause = outline.clause_at(at).span
    if destructuring_beside(source, at, clause) is some(destructuring) {
      add_names(source, destructuring, edit names)
    }

    if source.language is :rust
        and (source.reads(at - 1, "impl") or source.reads_any(at - 2, ["fn", "trait"])) {
      add_type_parameters(source, Span { ..clause, start: at }, edit names)
    }

    if source.language is :javascript | :rust and begins_import(source, at) {
      for name in at..clause.end {
        if source.reads(name - 1, "as") { names.add(name) }
      }
    }
  }

  names
}
