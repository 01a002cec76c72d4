// Reads the directives of C, C++ and C#. No condition is evaluated, and no macro is expanded.
//
// The lexer splits each directive into tokens once, and this module gets from those what the
// directive does and which of them are code. Other modules never look inside one. They use its
// token's `role`, or call `macro_at`.
import ./brackets
import ./lexer { after_spaces, words_in }
import ./tokens { Role, Source, Span }

// `at` is a directive's token in its file, and `span` has the tokens after its `#`. It isn't whole
// if a string that isn't closed has taken the rest.
pub data Line { at: Int, span: Span, is_whole: Bool }

// Says whether only spaces part the token from the one before it, or from the `#`. A comment or a
// backslash doesn't count as one.
fn follows_spaces(source: Source, at: Int) -> Bool {
  before = source.tokens[at - 1]
  start = if before.kind is :directive { before.start + 1 } else { before.end }
  after_spaces(source.bytes[start..source.tokens[at].start]).is_empty()
}

// A slash after the 0 is taken to begin a comment.
fn is_if_zero(source: Source, line: Span) -> Bool {
  zero = line.start + 1
  if not (source.reads(line.start, "if") and source.reads(zero, "0")) { return false }
  rest = source.bytes[source.tokens[zero].end..source.tokens[line.start - 1].end]
  follows_spaces(source, zero) and after_spaces(rest).first() is none | some('/')
}

// A keyword is known by how it begins. So "if" covers `ifdef` and `ifndef`, and "el" covers `else`
// and each kind of `elif`.
const stems: [(Str, Role)] = [
  ("if", :opening),
  ("el", :alternative),
  ("endif", :closing),
  ("define", :macro_change),
  ("undef", :macro_change),
]

fn role_of(source: Source, line: Span) -> Role? {
  if line.is_empty() or not follows_spaces(source, line.start) { return none }
  if is_if_zero(source, line) { return :opening_if_zero }
  keyword = source.text(line.start)
  stems.first_where(((stem, _)) => keyword.starts_with(stem))?.1
}

// Reads the string of `define NAME "string"`. A line with a stray quote, `#` or bracket has none.
fn lone_string(source: Source, line: Line) -> Text? {
  body = line.span.start + 2
  if not (line.is_whole and line.span.end == body + 1 and source.is_string(body)) { return none }
  if source.has_outer(line.span, ["#"]) { return none }
  brackets.check(source, line.span) catch _ { return none }
  source.name(body)
}

fn hide(edit source: Source, span: Span) {
  for edit token in source.tokens[span.start..span.end] {
    token.kind = :literal
    token.end = token.start
  }
}

// `line` is what follows the `#`. Only a parenthesis that touches a macro's name opens parameters.
fn code_start(source: Source, line: Span) -> Int {
  if source.reads_any(line.start, ["if", "elif"]) { return line.start + 1 }
  if not source.reads(line.start, "define") { return line.end }
  next = line.start + 2
  if next >= line.end { return line.end }
  has_parameters =
    source.reads(next, "(") and source.tokens[next - 1].end == source.tokens[next].start
  if has_parameters { source.after(next) } else { next }
}

// What follows one of these is a macro's name or a header's.
const asking_words: [Str] = ["defined", "__has_include", "__has_include_next"]

fn joins_names(source: Source, at: Int) -> Bool {
  source.kind(at) == :symbol and source.reads(at, "#") and source.reads(at + 1, "#")
}

// A line's code is a `#define`'s body, or the condition of an `#if` or an `#elif`. Flags can be
// tested there. This leaves as words just those that stand for themselves in it.
fn keep_code(edit source: Source, line: Span) {
  start = code_start(source, line)
  var parameters = Set<List<u8>>()
  if start < line.end {
    for at in line.start + 2..start { parameters.add(copy source.text(at)) }
  }

  hide(edit source, Span { ..line, end: start })
  for at in start..line.end {
    if source.kind(at) != :word { continue }
    if joins_names(source, at - 2) or joins_names(source, at + 1) {
      hide(edit source, Span { start: at, end: at + 1 })
    } else if source.reads_any(at, asking_words) and at + 1 < line.end {
      hide(edit source, Span { start: at, end: source.after(at + 1) })
    } else if parameters.has(source.text(at)) {
      source.tokens[at].kind = :literal  // Its text can still be the `flags` of `flags.name`.
    }
  }
}

// Notes in the file what the line does, and leaves just the line's code in `inside`.
pub fn read_line(edit file: Source, edit inside: Source, line: Line) {
  file.tokens[line.at].role = role_of(inside, line.span)
  if lone_string(inside, line) is some(string) { file.macro_strings[line.at] = string }
  keep_code(edit inside, line.span)
}

// A macro is defined for the code after it, whether or not the block that it's in ever runs.
pub fn changes_macros(source: Source, span: Span) -> Bool {
  source.tokens[span.start..span.end].any(token => token.role == :macro_change)
}

// A `#define` or an `#undef`. `value` is the string that it stands for, if it's just that.
pub data Macro { name: Text, value: Text?, body_words: List<Text> }

// This alone goes by the directive's text, since a name in a macro's strings and comments also
// stops a variable from being followed. So a word in a comment before the macro's name is taken for
// it.
pub fn macro_at(source: Source, at: Int) -> Macro? {
  if source.kind(at) != :directive { return none }
  words = words_in(source.text(at))
  ["define" | "undef", name, ..] = words else return none
  Macro { name, value: source.macro_strings.get(at), body_words: words[2..] }
}
