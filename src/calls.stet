// Tells a call from other code with brackets. What can't be told from one counts as one.
import ./lending { begins_output_argument }
import ./tokens { Source, Span }

// The keywords that a bracket can follow without making a call.
fn is_uncallable(source: Source, at: Int) -> Bool {
  source.is_keyword(at, ["if", "else", "for", "return"]) or match source.language {
    :c => source.is_keyword(at, [
      "while", "do", "switch", "sizeof", "alignof", "decltype", "noexcept", "static_cast",
      "const_cast", "dynamic_cast", "reinterpret_cast",
    ])
    :csharp => source.is_keyword(at, [
      "while", "switch", "sizeof", "typeof", "nameof", "default", "checked", "unchecked",
      "delegate", "is",
    ])
    :go => source.is_keyword(at, ["switch", "func"])
    :java => source.is_keyword(at, ["while", "switch"])
    :javascript if source.reads(at, "async") => source.reads(source.after(at + 1), "=>")
    :javascript =>
      source.is_keyword(at, ["while", "switch", "typeof", "void", "in", "instanceof", "function"])
    :rust => source.is_keyword(at, ["while", "match", "in", "mut"])
  }
}

// Says whether the `)` certainly ends a cast, unlike that of `(f)(a)`.
fn ends_cast(source: Source, at: Int) -> Bool {
  source.language is :java
    or (source.language is :c | :csharp
      and source.reads(at - 2, "(")
      and source.reads_any(at - 1, ["bool", "char", "short", "int", "long", "float", "double"]))
}

// Says whether the token may end something that can be called. `has_types` says whether a `<` has
// come before it, so that a `>` may end type arguments.
fn ends_callee(source: Source, last: Int, has_types: Bool) -> Bool {
  var at = last
  while source.reads(at, "!") { at -= 1 }
  token = source.tokens.get(at) else return false
  match token.kind {
    :word => not is_uncallable(source, at)
    :close if source.reads(at, ")") => not ends_cast(source, at)

    // Without a value before them, the brackets are a C++ lambda's.
    :close if source.reads(at, "]") and source.language is :c => source.kind(token.partner - 1)
        is some(:word | :close)
      or source.reads_any(token.partner - 1, [">", ">>"])
    :close => true
    :symbol => source.reads(at, "?.")
      or (has_types and source.reads_any(at, [">", ">>"]))
      or (source.language is :c and source.reads(at - 1, "operator"))
    else => false
  }
}

// Says whether the token begins a call's arguments, if a callee comes before it.
fn may_open_arguments(source: Source, at: Int) -> Bool {
  source.reads(at, "(") or match source.language {
    :c => source.reads(at, "\{") and source.kind(at - 1) != :close
    :javascript => source.text(at).starts_with("`")
    :rust => source.kind(at) == :open and source.reads(at - 1, "!")
    :csharp | :go | :java => false
  }
}

// A constructor needs no parentheses. An array or an anonymous object has none.
fn calls_constructor(source: Source, at: Int) -> Bool {
  if source.language is :go | :rust or not source.is_keyword(at, ["new"]) { return false }
  if source.language is :javascript { return source.kind(at + 1) == :word }
  var next = at + 1
  while source.kind(next) == :word and source.is_member_access(next + 1) { next += 2 }
  source.kind(next) == :word and not source.reads(next + 1, "[")
}

pub fn has_call(source: Source, span: Span) -> Bool {
  var has_types = false
  for at in span.start..span.end {
    if source.reads(at, "<") and not is_uncallable(source, at - 1) { has_types = true }
    if calls_constructor(source, at) { return true }
    if at > span.start
        and may_open_arguments(source, at)
        and ends_callee(source, at - 1, has_types) {
      return true
    }
  }

  false
}

// Says whether a call in the span is given a variable to fill in, as in `f(out a)` or `f(&a)`.
pub fn has_output_argument(source: Source, span: Span) -> Bool {
  for open in span.start..span.end {
    if source.reads(open, "(")
        and ends_callee(source, open - 1, has_types: true)
        and source.find_outer(source.inside(open), at => begins_output_argument(source, at))
          is not none {
      return true
    }
  }

  false
}
