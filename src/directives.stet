// Finds the code in a file's directives, which is a `#define`'s body or the condition of an `#if`
// or an `#elif`. Flags can be tested there, though nothing is simplified and no macro is expanded.
import ./lexer { tokenize_directives }
import ./tokens { Source, Span }

fn hide(edit source: Source, span: Span) {
  for edit token in source.tokens[span.start..span.end] {
    token.kind = :literal
    token.end = token.start
  }
}

// `line` is what follows the `#`. Only a parenthesis that touches a macro's name opens parameters.
fn code_start(source: Source, line: Span) -> Int {
  if source.reads_any(line.start, ["if", "elif"]) { return line.start + 1 }
  if not source.reads(line.start, "define") { return line.end }
  next = line.start + 2
  if next >= line.end { return line.end }
  has_parameters =
    source.reads(next, "(") and source.tokens[next - 1].end == source.tokens[next].start
  if has_parameters { source.after(next) } else { next }
}

// What follows one of these is a macro's name or a header's.
const asking_words: [Str] = ["defined", "__has_include", "__has_include_next"]

fn joins_names(source: Source, at: Int) -> Bool {
  source.kind(at) == :symbol and source.reads(at, "#") and source.reads(at + 1, "#")
}

// Leaves as words just those that stand for themselves in the line's code.
fn keep_code(edit source: Source, line: Span) {
  start = code_start(source, line)
  var parameters = Set<List<u8>>()
  if start < line.end {
    for at in line.start + 2..start { parameters.add(copy source.text(at)) }
  }

  hide(edit source, Span { ..line, end: start })
  for at in start..line.end {
    if source.kind(at) != :word { continue }
    if joins_names(source, at - 2) or joins_names(source, at + 1) {
      hide(edit source, Span { start: at, end: at + 1 })
    } else if source.reads_any(at, asking_words) and at + 1 < line.end {
      hide(edit source, Span { start: at, end: source.after(at + 1) })
    } else if parameters.has(source.text(at)) {
      source.tokens[at].kind = :literal  // Its text can still be the `flags` of `flags.name`.
    }
  }
}

// Returns a source of its own, with the same bytes and lines.
pub fn code_in_directives(file: Source) -> Source {
  var source = tokenize_directives(file), end = source.tokens.size
  for at in reverse 0..end {
    if source.kind(at) == :directive {
      keep_code(edit source, Span { start: at + 1, end })
      end = at
    }
  }

  source
}
