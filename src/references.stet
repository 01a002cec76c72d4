// Says whether a mention of a variable may let other code change it, or give its name a new
// meaning. lending.stet says why this counts more than changes.stet does.
import ./bindings { Names, follows_type, widened }
import ./destructuring { begins_import, ends_value }
import ./lending { may_lend, with_ternaries }
import ./statements { closes_header }
import ./tokens { Source, Span }

// In C, C++ and C#, these hold a copy of an answer, and are true just if it is.
pub const plain_types: [Str] = [
  "auto", "BOOL", "bool", "Boolean", "_Bool", "char", "gboolean", "int", "int32_t", "long", "short",
  "uint8_t", "uint32_t", "unsigned", "var",
]

const reading_operators: [Str] = [
  "!", "&&", "||", "==", "!=", "<<", "+", "-", "|", "^", "and", "not", "or",
]

// Tells `a = b;` and `bool a = b;` from `T a = b;`, where T may be a reference.
fn is_copied(source: Source, value: Span) -> Bool {
  target = value.start - 2
  source.reads(target + 1, "=")
    and source.reads(value.end, ";")
    and (source.reads(target, "]")
      or source.reads_any(target - 1, plain_types)
      or (source.kind(target) == :word
        and not source.reads_any(target - 1, ["&", "&&", ","])
        and (source.reads(target - 1, "}") or not follows_type(source, target))))
}

// C++ and macros can take a reference with no sign of it, so this lists what certainly doesn't.
fn is_only_read_in_c(names: Names, span: Span) -> Bool {
  source = names.source
  (before, open) = (span.start - 1, names.outline.clause_at(span.start).open)
  source.reads_any(before, reading_operators)
    or source.reads_any(span.end, reading_operators)
    or source.reads(span.end, "?")
    or (closes_header(source, span.end) and source.reads_any(before, ["(", ";"]))
    or (source.reads(before, "return") and not source.reads_any(open - 1, ["&", "&&"]))
    or (source.reads(before, ")") and source.reads(before - 1, "void"))
    or source.reads_any(before, ["&=", "|=", "^=", "+="])
    or (source.reads(open, "[") and source.reads_any(before, ["[", ","]))
    or is_copied(source, span)
}

const reading_macros: [Str] = [
  "assert", "assert_eq", "assert_ne", "dbg", "debug", "debug_assert", "eprint", "eprintln", "error",
  "format", "info", "panic", "print", "println", "trace", "vec", "warn", "write", "writeln",
]

// A Rust macro can declare or assign a name that it's given.
fn is_given_to_macro(names: Names, at: Int) -> Bool {
  source = names.source
  bang = names.outline.clause_at(at).open - 1
  source.reads(bang, "!")
    and ends_value(source, bang - 1)
    and not source.reads_any(bang - 1, reading_macros)
    and (at == bang + 2 or source.reads_any(at - 1, [",", ";", "=>"]))
}

pub fn may_be_referenced(names: Names, at: Int) -> Bool {
  source = names.source
  span = widened(source, names.outline, Span {
    start: if source.reads(at - 1, "@") { at - 1 } else { at },
    end: at + 1,
  })

  place = if source.language is :c { with_ternaries(source, names.outline, span) } else { span }
  may_lend(source, place) or match source.language {
    :c => not is_only_read_in_c(names, place)

    // An extension method can take its receiver by `ref`.
    :csharp => source.reads(place.end, ".")
      and source.reads(place.end + 2, "(")
      and not source.reads(place.end + 1, "ToString")
    :go | :java | :javascript => false
    :rust => source.reads(place.start - 3, "ref") or is_given_to_macro(names, at)
  }
}

// As in `use a::b;`, which can stand in a block.
pub fn is_imported(names: Names, at: Int) -> Bool {
  names.source.language is :c | :rust
    and begins_import(names.source, names.outline.clause_at(at).span.start)
}
