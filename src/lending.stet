// Knows the signs with which code lends a name itself, and not just its value, as in `f(&a)`.
//
// Three checks ask whether code may change a name, and each has a function here. They read the same
// signs, and differ on purpose where a change is possible but doesn't show:
//
//                          a variable   a steady flag   a test's argument
//   C#'s `in`, Rust's `&`  counts       only read       only read
//   `f(a)` in C++          counts       only read       only read
//   C#'s `&`               counts       counts          only read
//
// The comment on each function gives the reason.
import ./bindings { widened }
import ./destructuring { ends_value }
import ./outline { Outline }
import ./tokens { Kind, Source, Span }

type Sign =
  | address     // `&a`, though the token may also be the operator in `b & a`
  | extraction  // C++'s `in >> a`
  | output      // C#'s `out a` and `ref a`
  | borrow      // C#'s `in a` and Rust's `&a`, which are only for reading
  | mutable     // the `mut` of Rust's `&mut a`

fn sign_at(source: Source, at: Int) -> Sign? {
  match source.language {
    :c | :csharp | :go if source.reads(at, "&") => :address
    :c if source.reads(at, ">>") => :extraction
    :csharp if source.reads_any(at, ["out", "ref"]) => :output
    :csharp if source.reads(at, "in") => :borrow
    :rust if source.reads(at, "&") => :borrow
    :rust if source.reads(at, "mut") => :mutable
    else => none
  }
}

// For a variable that `--follow` relies on, any sign counts. Leaving one alone only loses the
// findings that following would add, so any doubt is enough. For the same reason, references.stet
// also counts a C++ call, whose parameter may be a reference.
pub fn may_lend(source: Source, place: Span) -> Bool {
  sign_at(source, place.start - 1) is not none
}

// Tells `b & a` from `&a`. After parentheses that aren't a call's, the `&` may follow a cast.
fn follows_operand(source: Source, at: Int) -> Bool {
  value_end = if source.reads(at - 1, ")") { source.tokens[at - 1].partner - 1 } else { at - 1 }
  ends_value(source, value_end)
}

// For a steady flag's prefixed name, only a sign that lets code write counts. Such a name is also a
// test of its flag, and `log(FLAG_a)` or `show(&flags.a)` is an everyday way to read one.
pub fn lends_for_writing(source: Source, place: Span) -> Bool {
  before = place.start - 1
  match sign_at(source, before) {
    some(:address) => not follows_operand(source, before)
    some(:output) => source.is_keyword(before, ["out", "ref"])  // `@out` is a name.
    some(:extraction | :mutable) => true
    some(:borrow) | none => false
  }
}

// In a test's arguments, only the language's usual way to ask for a result counts, at an argument's
// start. Most tests are given a user, as in Rust's `&user`, and could otherwise never be dropped.
// C# has `out` for a result, but C and Go can't show whether an address is written to.
pub fn begins_output_argument(source: Source, at: Int) -> Bool {
  is_first = source.reads_any(at - 1, ["(", ","])
  match sign_at(source, at) {
    some(:address) => is_first and source.language is not :csharp
    some(:output) => is_first or source.reads(at - 1, ":")  // It may follow a label.
    some(:borrow) => is_first and sign_at(source, at + 1) == :mutable
    some(:extraction | :mutable) | none => false
  }
}

// A reference to `a ? b : c` is one to b or c, so what counts is where all of that goes.
pub fn with_ternaries(source: Source, outline: Outline, operand: Span) -> Span {
  var span = operand
  while source.reads_any(span.start - 1, ["?", ":"])
      and (source.reads(span.end, ":") or ends_expression(source, span.end, :close)) {
    var whole = span
    while not ends_expression(source, whole.start - 1, :open) {
      whole.start = source.tokens[whole.start - 1].partner
    }

    while not ends_expression(source, whole.end, :close) { whole.end = source.after(whole.end) }
    if not source.has_outer(whole, ["?"]) { break }
    span = widened(source, outline, whole)
  }

  span
}

// `bracket` is the kind that can end it on that side.
fn ends_expression(source: Source, at: Int, bracket: Kind) -> Bool {
  source.kind(at) is none
    or source.kind(at) == bracket
    or source.is_assignment(at)
    or source.reads_any(at, [",", ";", "return"])
}
