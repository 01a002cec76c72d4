// Finds the words that may declare a name or assign to it. Where that's unclear, they're counted.
import ./destructuring { ends_value, find_destructured_names }
import ./outline { Clause, Outline }
import ./statements { closes_header }
import ./tokens { Source, Span }

// What it takes to find the names that a file assigns to, or that it declares by destructuring.
pub data Targets { outline: Outline, destructured: Set<Int> }

pub fn Targets.new(source: Source) -> Targets {
  outline = Outline(source)
  Targets { destructured: find_destructured_names(source, outline), outline }
}

// A source file, with what following a name has to know about it.
pub data Names { source: read Source, outline: Outline, bindings: Set<Int> }

// Says whether the token is a name by itself, and not a member as in `a.b` or `this.#b`.
pub fn is_bare_word(source: Source, at: Int) -> Bool {
  source.kind(at) == :word
    and not source.is_member_access(at - 1)
    and not (source.language is :javascript and source.reads(at - 1, "#"))
}

// Takes in what can stand around a variable that's assigned to, as in `(a! as T) = b`.
pub fn widened(source: Source, outline: Outline, take span: Span) -> Span {
  loop {
    open = outline.clause_at(span.start).open
    is_cast = source.language is :javascript
      and source.reads(open + 1, "<")
      and source.reads(span.start - 1, ">")
    if source.language is :csharp | :javascript and source.reads(span.end, "!") {
      span.end += 1
    } else if source.reads(open, "(")
        and (open == span.start - 1 or is_cast)
        and source.reads_any(span.end, [")", "as", "satisfies"])
        and not ends_value(source, open - 1)
        and not source.reads_any(open - 1, [">", ">>"]) {
      span = Span { start: open, end: source.after(open) }
    } else {
      return span
    }
  }
}

pub fn is_assigned(source: Source, span: Span) -> Bool {
  source.is_assignment(span.end)
    or source.reads_any(span.end, ["++", "--"])
    or (source.reads_any(span.start - 1, ["++", "--"]) and not source.is_member_access(span.end))
}

// Says whether JavaScript code changes a property of the object that this word names.
pub fn changes_object(source: Source, outline: Outline, at: Int) -> Bool {
  if source.language is not :javascript { return false }
  if source.reads_any(at - 4, ["Object", "Reflect"]) and source.reads_any(at - 2, [
    "assign", "defineProperties", "defineProperty", "deleteProperty", "set",
  ]) {
    return true
  }

  object = widened(source, outline, Span { start: at, end: at + 1 })
  if not source.reads_any(object.end, [".", "?.", "["]) { return false }
  if source.reads(object.end + 1, "]") or is_annotation(source, at, outline.clause_at(at)) {
    return false
  }

  end = if source.reads(object.end, "[") { source.after(object.end) } else { object.end + 2 }
  property = widened(source, outline, Span { ..object, end })
  is_assigned(source, property) or source.reads(property.start - 1, "delete")
}

// Says whether the word is a type, as in `a: T = b` or `(): T => a`, or the name of a new one.
fn is_annotation(source: Source, at: Int, clause: Clause) -> Bool {
  match source.language {
    :javascript if source.reads(at - 1, "type") => at > clause.span.start
    :javascript if source.reads_any(at - 1, ["|", "&", "typeof"]) => true
    :javascript if source.reads(at - 1, ":") and source.reads(at - 2, ")") => {
      var before = source.tokens[at - 2].partner - 1
      if source.reads(before, "async") { before -= 1 }
      source.reads_any(before, ["(", ","]) or source.reads_any(before - 2, ["const", "let", "var"])
    }
    :javascript => source.reads(at - 1, ":")
      and ((source.reads(at - 3, ",") and source.reads(clause.open, "("))
        or source.reads_any(at - 3, [
          "(", "const", "let", "var", "private", "protected", "public", "readonly", "static",
        ])
        or (at - 2 == clause.span.start and clause.container?.kind == :closed))
    :rust => source.reads(at - 1, ":")
    :c | :csharp | :go | :java => false
  }
}

const modifiers: [Str] = [
  "abstract", "const", "constexpr", "explicit", "extern", "final", "friend", "inline", "internal",
  "override", "private", "protected", "public", "readonly", "static", "virtual", "volatile",
]

// A name after one of these is used, or else is a namespace's.
const words_before_uses: [Str] = [
  "and", "as", "assert", "await", "case", "co_return", "do", "else", "extends", "goto",
  "implements", "in", "instanceof", "is", "namespace", "new", "not", "or", "package", "permits",
  "return", "sizeof", "throw", "using", "when", "yield",
]

// Says whether a C, C# or Java type may end just before the word.
pub fn follows_type(source: Source, at: Int) -> Bool {
  var last = at - 1
  while source.reads_any(last, modifiers)
      or (source.language is :c | :csharp and source.reads_any(last, ["*", "&", "@"])) {
    last -= 1
  }

  if source.kind(last) == :word {
    is_attribute = source.language is :java and source.reads(last - 1, "@")
    return not (is_attribute or source.reads_any(last, words_before_uses))
  }

  // These are a tuple's type and `decltype(a)`, but not a cast.
  if source.reads(last, ")") {
    open = source.tokens[last].partner
    return source.language is not :java
      and not closes_header(source, last)
      and (ends_value(source, open - 1) or source.has_outer(source.inside(open), [","]))
  }

  if source.reads(last, "}") {
    return source.language is not :java
      and (source.kind(at + 1) != :word or source.reads_any(at + 1, ["and", "when"]))
      and not source.reads_any(at + 1, ["&", "*"])
  }

  if source.reads(last, "?") {
    return source.language is :csharp and source.reads_any(at + 1, [",", ";", ")", "]", "\{", "in"])
  }

  source.reads_any(last, [">", ">>", "]", "..."])
}

// Tells C++'s `T&& a` from `b && a` by what's around it.
fn is_rvalue_reference(source: Source, at: Int, clause: Clause) -> Bool {
  if not source.reads(at - 1, "&&") { return false }
  if source.reads_any(at + 1, ["(", "\{"]) or clause.container is not none { return true }
  if not source.reads(clause.open, "(") { return false }
  if source.reads(clause.open - 1, "for") { return source.reads(at + 1, ":") }
  next = source.after(clause.open)
  not source.reads_any(clause.open - 1, ["constexpr", "if", "while"])
    and (source.kind(next) == :word or source.reads_any(next, ["\{", "->", ":", "&"]))
}

fn is_typed_declaration(source: Source, at: Int, clause: Clause) -> Bool {
  follows_type(source, at) or match source.language {
    :c => is_rvalue_reference(source, at, clause)
      or (source.reads_any(at - 1, ["*", "&"])
        and source.reads(at + 1, ")")
        and source.reads_any(at + 2, ["(", "["]))
    :java => source.reads(at + 1, "->")
      and not (source.reads(clause.span.start, "case") and source.reads_any(at - 1, ["case", ","]))
    else => source.reads(at + 1, "=>")
  }
}

// In a group, the keyword is before the parenthesis.
pub fn go_keyword(source: Source, clause: Clause) -> Int {
  if source.reads(clause.open, "(") { clause.open - 1 } else { clause.span.start }
}

fn is_go_declaration(source: Source, at: Int, clause: Clause) -> Bool {
  keyword = if at == clause.span.start { go_keyword(source, clause) } else { at - 1 }
  keyword < at and source.reads_any(keyword, ["const", "func", "import", "type", "var"])
}

fn is_declared(source: Source, at: Int, clause: Clause) -> Bool {
  if source.is_member_access(at + 1) { return false }
  if clause.lists_enum()
      and (source.reads_any(at - 1, ["\{", ",", "]", ")"]) or source.reads(at - 2, "@")) {
    return true
  }

  match source.language {
    :c | :csharp | :java => is_typed_declaration(source, at, clause)
    :go => is_go_declaration(source, at, clause)
    :javascript => source.reads(at + 1, "=>")
      or source.is_keyword(at - 1, ["class", "enum", "function"])
      or (source.reads(at - 1, "*") and source.reads(at - 2, "function"))
    :rust => source.reads_any(at - 1, [
      "#", "const", "enum", "fn", "struct", "trait", "type", "union",
    ]) or (source.reads_any(at - 1, ["static", "mut", "ref"]) and source.reads(at + 1, ":"))
  }
}

// Says whether the word would be declared if one before it in its clause is, as in `int a, *b;`.
fn continues_list(source: Source, at: Int, clause: Clause) -> Bool {
  var last = at - 1
  while source.language is :c and source.reads_any(last, ["*", "&", "const"]) { last -= 1 }
  source.reads(last, ",") and not source.is_member_access(at + 1) and match source.language {
    :c | :csharp | :java =>
      source.reads(clause.span.end, ";") and not source.reads_any(at + 1, [">", ">>"])
    :go => source.reads_any(go_keyword(source, clause), ["const", "var"])
    :javascript | :rust => false
  }
}

pub fn Names.new(source: Source) -> Names {
  Targets { outline, destructured } = Targets(source)
  var bindings = Set<Int>(), declaring_clauses = Set<Int>()
  for at in 0..source.tokens.size {
    clause = outline.clause_at(at)

    // In Go, only values come after this.
    if source.language is :go and source.reads(at, "=") {
      _ = declaring_clauses.swap_remove(clause.span.start)
    }

    if not is_bare_word(source, at) { continue }
    is_bound = destructured.has(at)
      or (declaring_clauses.has(clause.span.start) and continues_list(source, at, clause))
      or ((is_declared(source, at, clause)
          or is_assigned(source, widened(source, outline, Span { start: at, end: at + 1 })))
        and not is_annotation(source, at, clause))

    if is_bound {
      bindings.add(at)
      declaring_clauses.add(clause.span.start)
    }
  }

  Names { source, outline, bindings }
}
