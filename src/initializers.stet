// Reads a clause as a declaration that gives its names values, as `const a: T = 1, b = 2` does.
import ./bindings { go_keyword }
import ./destructuring { go_list_start }
import ./outline { Clause, angle_step }
import ./tokens { Source, Span }

// `head` is what comes before the clause's first name, such as `static final String`. It's up to
// the caller to tell a declaration from an assignment by that.
pub data Initializer { head: Span, name_at: Int, value: Span }

// Go lists the names, and then the values. The head of `a := 1` is its operator.
fn go_initializers(source: Source, clause: Clause) -> List<Initializer> {
  operator = source.find_outer(clause.span, at => source.reads_any(at, ["=", ":="])) else return []
  keyword = if source.reads(operator, ":=") { operator } else { go_keyword(source, clause) }
  names =
    source.split(Span { start: go_list_start(source, operator, clause.span), end: operator }, ",")
  values = source.split(Span { start: operator + 1, end: clause.span.end }, ",")
  if names.size != values.size { return [] }
  List.filled_by(names.size, index => Initializer {
    head: Span { start: keyword, end: keyword + 1 },
    name_at: names[index].start,
    value: values[index],
  })
}

// Finds the name in what comes before an `=`, as in `const a: T` and `char a[]`.
fn declared_name(source: Source, target: Span) -> Int {
  if source.language is :javascript | :rust {
    return (source.find_outer(target, at => source.reads(at, ":")) else target.end) - 1
  }

  last = target.end - 1
  if source.reads(last, "]") { source.tokens[last].partner - 1 } else { last }
}

// C++ can leave out the `=`, as in `bool a{b}`. With a type of its own, that calls a constructor.
fn ends_with_direct_value(source: Source, target: Span) -> Bool {
  last = target.end - 1
  source.language is :c
    and source.reads_any(last, [")", "}"])
    and source.reads_any(source.tokens[last].partner - 2, [
      "*", "auto", "bool", "const", "string_view",
    ])
}

pub fn initializers(source: Source, clause: Clause) -> List<Initializer> {
  if source.language is :go { return go_initializers(source, clause) }
  if source.kind(clause.span.end) == :directive { return [] }  // The value may go on after it.
  var found = List<Initializer>(), rest = clause.span, head = clause.span
  while not rest.is_empty() {
    var depth = 0
    target_end = source.find_outer(rest, at => {
      depth += angle_step(source, at)
      source.reads(at, "=") or (depth <= 0 and source.reads(at, ","))
    }) else rest.end

    target = Span { ..rest, end: target_end }
    end = source.find_outer(Span { ..rest, start: target_end }, at => source.reads(at, ","))
      else rest.end
    var name_at = declared_name(source, target), value = Span { start: target_end + 1, end }
    if end == target_end and ends_with_direct_value(source, target) {
      value = source.inside(source.tokens[end - 1].partner)
      name_at = value.start - 2
    }

    if rest == clause.span { head.end = name_at }
    if name_at >= rest.start and not value.is_empty() {
      found.push(Initializer { head, name_at, value })
    }

    rest.start = end + 1
  }

  found
}
