// Says where each token stands: in which clause, and in which class, namespace or function.
import ./statements { begins_case, closes_header, may_end_line }
import ./tokens { Source, Span }

// Other files can add to an open container, as they can to a namespace.
pub type ContainerKind = open | closed | enumeration

// Braces that hold members, and not code.
pub data Container { kind: ContainerKind, name_at: Int? = none }

// A run of tokens that could be one declaration, without its semicolon. Unlike a Statement, it's
// never ended early, so it keeps all its modifiers.
pub data Clause {
  span: Span,
  open: Int,              // the bracket around it, or -1
  case: Span,             // what's inside that bracket, from one `case` to the next
  container: Container?,  // The file itself is an open one.
  function: Span?,        // the body of the outermost function around it
}

pub type Outline { pub readonly clauses: List<Clause>, clause_indexes: List<Int> }

pub fn Outline.clause_at(self, at: Int) -> Clause { @clauses[@clause_indexes[at]] }

const infix_words: [Str] = ["as", "extends", "implements", "in", "instanceof", "of", "satisfies"]

// Says whether the clause that began at `start` ends before `at`.
fn ends_before(source: Source, start: Int, at: Int) -> Bool {
  last = at - 1
  if source.reads(last, ";") or source.kind(last) == :directive or source.kind(at) == :directive {
    return true
  }

  if source.reads(last, ":") {
    return begins_case(source, start) or (source.language is :c | :go and last == start + 1)
  }

  if source.language is :go {
    return source.starts_line(at)
      and may_end_line(source, at)
      and not source.reads_any(last, ["case", "const", "for", "if", "switch", "var"])
  }

  if source.language is :javascript {
    may_end = (source.starts_line(at) and may_end_line(source, at))
      or (source.reads(last, "}") and source.kind(at) == :word)

    return may_end
      and not source.reads(at, "\{")
      and not source.reads_any(at, infix_words)
      and not (source.is_keyword(last, ["const", "let", "var"])
        and not source.reads(last - 1, "as"))
  }

  source.reads(last, "}")
    and not source.reads_any(at, infix_words)
    and (source.kind(at) != :symbol or source.reads_any(at, ["#", "@", "~", "::"]))
}

// Steps from the first word of a name such as `a.b.c` to its last.
pub fn last_word(source: Source, first: Int) -> Int {
  var at = first
  while source.reads_any(at + 1, [".", "::"]) and source.kind(at + 2) == :word { at += 2 }
  at
}

fn c_container(source: Source, header: Span) -> Container? {
  if source.reads(header.end - 2, "extern") { return Container { kind: :open } }
  keyword = try source.find_outer(header, at => {
    source.is_keyword(at, ["class", "enum", "namespace", "struct", "union"])
      and not source.reads_any(at - 1, ["<", ","])
      and not source.reads_any(at + 2, [">", ",", "="])
  })

  if source.reads(keyword, "namespace") {
    if keyword + 1 == header.end { return Container { kind: :open } }
    return Container { kind: :open, name_at: last_word(source, keyword + 1) }
  }

  // Macros and attributes may come before the name. Other parentheses are a function's.
  var name_at: Int? = none, at = keyword + 1
  while at < header.end and not source.reads_any(at, [":", "<"]) {
    is_attribute =
      at == keyword + 2 or source.reads_any(at - 1, ["alignas", "__attribute__", "__declspec"])
    if source.reads(at, "=") or (source.reads(at, "(") and not is_attribute) { return none }
    if source.kind(at) == :word and not source.reads(at, "final") { name_at = at }
    at = source.after(at)
  }

  Container { kind: if source.reads(keyword, "enum") { :enumeration } else { :closed }, name_at }
}

// How the token changes the depth of type arguments, if that's what it belongs to.
pub fn angle_step(source: Source, at: Int) -> Int {
  if source.reads(at, "<") { return 1 }
  if source.reads_any(at, [">", ">>"]) { -source.text(at).size } else { 0 }
}

// A trait isn't one, since an `impl` can replace its constants.
fn rust_container(source: Source, header: Span) -> Container? {
  if source.has_outer(header, ["fn"]) { return none }
  keyword =
    try source.find_outer(header, at => source.is_keyword(at, ["enum", "extern", "impl", "mod"]))
  if source.reads(keyword, "enum") {
    return Container { kind: :enumeration, name_at: keyword + 1 }
  }

  if source.reads(keyword, "mod") { return Container { kind: :closed, name_at: keyword + 1 } }

  var name_at: Int? = none, depth = 0
  for at in keyword + 1..header.end {
    if source.reads(at, "where") { break }
    depth += angle_step(source, at)
    if depth == 0 and source.kind(at) == :word { name_at = at }
  }

  Container { kind: :open, name_at }
}

// In C#, Java and JavaScript, the name comes just after one of the keywords.
fn named_container(source: Source, header: Span, keywords: [Str]) -> Container? {
  keyword = try source.find_outer(header, at => {
    source.is_keyword(at, keywords)
      and source.kind(at + 1) == :word
      and not source.reads_any(at + 1, ["class", "struct", "where"])
  })

  kind: ContainerKind = if source.reads(keyword, "enum") {
    :enumeration
  } else if source.has_outer(header, ["module", "namespace", "partial"]) {
    :open
  } else {
    :closed
  }

  Container { kind, name_at: last_word(source, keyword + 1) }
}

// `header` is what comes before a brace.
fn container_after(source: Source, header: Span) -> Container? {
  last = header.end - 1
  match source.language {
    :c => c_container(source, header)
    :csharp => named_container(source, header, [
      "class", "enum", "interface", "namespace", "record", "struct",
    ])
    :go => none
    :java
      if source.reads(last, ")")
        and not closes_header(source, last)
        and source.has_outer(header, ["new"]) => Container { kind: :closed }
    // It may follow an `@`.
    :java if source.reads(last - 1, "interface") => Container { kind: :closed, name_at: last }
    :java => named_container(source, header, ["class", "enum", "interface", "record"])
    :javascript if source.is_keyword(last, ["class"]) => Container { kind: :closed }
    :javascript => named_container(source, header, ["class", "enum", "module", "namespace"])
    :rust => rust_container(source, header)
  }
}

// Outside functions, any other brace with statements in it begins a function.
fn opens_plain_block(source: Source, brace: Int) -> Bool {
  source.kind(brace - 1) is none | some(:directive)
    or source.reads_any(brace - 1, [";", ":", "\{", "catch", "do", "else", "finally", "try"])
    or closes_header(source, brace - 1)
}

// Says whether it's the list of an enum's members. In Java, fields and methods may follow that.
pub fn Clause.lists_enum(self) -> Bool {
  @container?.kind == :enumeration and @span.start == @open + 1
}

fn split_clauses(source: Source, span: Span) -> List<Span> {
  var parts = List<Span>(), start = span.start, at = span.start
  while at < span.end {
    at = source.after(at)
    if at == span.end or ends_before(source, start, at) {
      parts.push(Span { start, end: at })
      start = at
    }
  }

  parts
}

// Adds the clause, and those in its brackets.
fn Outline.add_clause(edit self, source: Source, clause: Clause) {
  (index, span) = (@clauses.size, clause.span)
  @clauses.push(clause)
  if source.reads(span.end - 1, ";") { @clauses[index].span.end -= 1 }

  var at = span.start, header_start = span.start
  while at < span.end {
    next = source.after(at)
    @clause_indexes[at] = index
    @clause_indexes[next - 1] = index
    if source.reads(at, "\{") {
      container = if source.language is :java and clause.lists_enum() {
        some(Container { kind: :closed })
      } else {
        container_after(source, Span { start: header_start, end: at })
      }

      is_function =
        clause.function is none and container is none and not opens_plain_block(source, at)
      @add_block(
        source,
        source.inside(at),
        container,
        if is_function { source.inside(at) } else { clause.function },
      )
      header_start = next
    } else if source.kind(at) == :open {
      @add_block(source, source.inside(at), none, clause.function)
    }

    at = next
  }
}

fn Outline.add_block(
  edit self,
  source: Source,
  block: Span,
  container: Container?,
  function: Span?,
) {
  max_depth 1024  // This refuses no file whose statements can be read.

  parts = split_clauses(source, block)
  var case = block
  for index, span in parts {
    if index == 0 or begins_case(source, span.start) {
      next = parts[index + 1..].first_where(later => begins_case(source, later.start))
      case = Span { start: span.start, end: next?.start else block.end }
    }

    @add_clause(source, Clause { span, open: block.start - 1, case, container, function })
  }
}

pub fn Outline.new(source: Source) -> Outline {
  var outline = Outline { clauses: [], clause_indexes: List.filled(source.tokens.size, 0) }
  outline.add_block(source, source.whole(), Container { kind: :open }, none)
  outline
}
