// Says whether a mention of a variable may let other code change it, or give its name a new
// meaning.
import ./bindings { Names, follows_type, widened }
import ./outline { Outline }
import ./patterns { begins_import, ends_value }
import ./statements { closes_header }
import ./tokens { Kind, Source, Span }

// In C, C++ and C#, these hold a copy of an answer, and are true just if it is.
pub const plain_types: [Str] = [
  "auto", "BOOL", "bool", "Boolean", "_Bool", "char", "gboolean", "int", "int32_t", "long", "short",
  "uint8_t", "uint32_t", "unsigned", "var",
]

const reading_operators: [Str] = [
  "!", "&&", "||", "==", "!=", "<<", "+", "-", "|", "^", "and", "not", "or",
]

// Tells `a = b;` and `bool a = b;` from `T a = b;`, where T may be a reference.
fn is_copied(source: Source, value: Span) -> Bool {
  target = value.start - 2
  source.reads(target + 1, "=")
    and source.reads(value.end, ";")
    and (source.reads(target, "]")
      or source.reads_any(target - 1, plain_types)
      or (source.kind(target) == :word
        and not source.reads_any(target - 1, ["&", "&&", ","])
        and (source.reads(target - 1, "}") or not follows_type(source, target))))
}

// A reference to `a ? b : c` is one to b or c, so what counts is where all of that goes.
pub fn with_ternaries(source: Source, outline: Outline, operand: Span) -> Span {
  var span = operand
  while source.reads_any(span.start - 1, ["?", ":"])
      and (source.reads(span.end, ":") or ends_expression(source, span.end, :close)) {
    var whole = span
    while not ends_expression(source, whole.start - 1, :open) {
      whole.start = source.tokens[whole.start - 1].partner
    }

    while not ends_expression(source, whole.end, :close) { whole.end = source.after(whole.end) }
    if not source.has_outer(whole, ["?"]) { break }
    span = widened(source, outline, whole)
  }

  span
}

// `bracket` is the kind that can end it on that side.
fn ends_expression(source: Source, at: Int, bracket: Kind) -> Bool {
  source.kind(at) is none
    or source.kind(at) == bracket
    or source.is_assignment(at)
    or source.reads_any(at, [",", ";", "return"])
}

// C++ and macros can take a reference with no sign of it, so this lists what certainly doesn't.
fn is_only_read_in_c(names: Names, span: Span) -> Bool {
  source = names.source
  (before, open) = (span.start - 1, names.outline.clause_at(span.start).open)
  if source.reads_any(before, ["&", ">>"]) { return false }
  source.reads_any(before, reading_operators)
    or source.reads_any(span.end, reading_operators)
    or source.reads(span.end, "?")
    or (closes_header(source, span.end) and source.reads_any(before, ["(", ";"]))
    or (source.reads(before, "return") and not source.reads_any(open - 1, ["&", "&&"]))
    or (source.reads(before, ")") and source.reads(before - 1, "void"))
    or source.reads_any(before, ["&=", "|=", "^=", "+="])
    or (source.reads(open, "[") and source.reads_any(before, ["[", ","]))
    or is_copied(source, span)
}

const reading_macros: [Str] = [
  "assert", "assert_eq", "assert_ne", "dbg", "debug", "debug_assert", "eprint", "eprintln", "error",
  "format", "info", "panic", "print", "println", "trace", "vec", "warn", "write", "writeln",
]

// A Rust macro can declare or assign a name that it's given.
fn is_given_to_macro(names: Names, at: Int) -> Bool {
  source = names.source
  bang = names.outline.clause_at(at).open - 1
  source.reads(bang, "!")
    and ends_value(source, bang - 1)
    and not source.reads_any(bang - 1, reading_macros)
    and (at == bang + 2 or source.reads_any(at - 1, [",", ";", "=>"]))
}

pub fn may_be_referenced(names: Names, at: Int) -> Bool {
  source = names.source
  span = widened(source, names.outline, Span {
    start: if source.reads(at - 1, "@") { at - 1 } else { at },
    end: at + 1,
  })

  match source.language {
    :c => not is_only_read_in_c(names, with_ternaries(source, names.outline, span))

    // An extension method can take its receiver by `ref`.
    :csharp => source.reads_any(span.start - 1, ["&", "in", "out", "ref"])
      or (source.reads(span.end, ".")
        and source.reads(span.end + 2, "(")
        and not source.reads(span.end + 1, "ToString"))
    :go => source.reads(span.start - 1, "&")
    :java | :javascript => false
    :rust => source.reads_any(span.start - 1, ["&", "mut"])
      or source.reads(span.start - 3, "ref")
      or is_given_to_macro(names, at)
  }
}

// As in `use a::b;`, which can stand in a block.
pub fn is_imported(names: Names, at: Int) -> Bool {
  names.source.language is :c | :rust
    and begins_import(names.source, names.outline.clause_at(at).span.start)
}
