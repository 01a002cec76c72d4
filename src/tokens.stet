// A source file as a list of tokens, without its comments, and with its brackets paired.
import ./language { Language }

// A string is in plain quotes or backticks, and a marked one has a prefix or a suffix, as `@"a"`
// and `"a"sv` do. `literal` is any other kind, such as a regular expression. If a literal has code
// in it, its first and last pieces of text are a pair of brackets around that code. A directive is
// a whole preprocessor line.
pub type Kind = word | number | string | marked_string | literal | symbol | open | close | directive

// What a directive does, if that matters here. `#if 0` opens a branch that's never compiled.
pub type Role = opening | opening_if_zero | alternative | closing | macro_change

pub data Token {
  kind: Kind,
  role: Role? = none,
  start: Int,  // in bytes
  end: Int,
  line: Int,
  last_line: Int,
  partner: Int,  // the index of the matching bracket, or the token's own if it isn't a bracket
  section: Int,  // the same for two tokens only if the preprocessor keeps or drops them together
}

// A run of tokens, which doesn't include `end`.
pub data Span { start: Int, end: Int }

pub fn Span.is_empty(self) -> Bool { @start >= @end }

pub data Source {
  language: Language,
  bytes: [u8],
  tokens: List<Token>,
  line_starts: List<Int>,
  macro_strings: Map<Int, Text> = Map(),  // for each directive whose body is just one string
}

pub fn Source.whole(self) -> Span { Span { start: 0, end: @tokens.size } }

// This and `kind` accept an index outside the file, so that callers can look at neighbors freely.
pub fn Source.text(self, at: Int) -> [u8] {
  token = @tokens.get(at) else return @bytes[..0]
  @bytes[token.start..token.end]
}

pub fn Source.kind(self, at: Int) -> Kind? { @tokens.get(at)?.kind }

pub fn Source.reads(self, at: Int, text: Str) -> Bool { @text(at) == text.bytes }

pub fn Source.reads_any(self, at: Int, texts: [Str]) -> Bool { texts.any(text => @reads(at, text)) }

// Tells a keyword from a name that's spelled the same, as in `promise.catch`, `this.#catch`, `r#if`
// and `@else`.
pub fn Source.is_keyword(self, at: Int, keywords: [Str]) -> Bool {
  @kind(at) == :word
    and @reads_any(at, keywords)
    and not @is_member_access(at - 1)
    and not @reads_any(at - 1, ["#", "@"])
}

pub fn Source.is_member_access(self, at: Int) -> Bool {
  @reads_any(at, [".", "?.", "::"]) or (@language is :c and @reads(at, "->"))
}

pub fn Source.is_assignment(self, at: Int) -> Bool {
  @kind(at) == :symbol
    and @text(at).ends_with("=")
    and not @reads_any(at, ["==", "!=", "===", "!==", "<=", ">="])
}

// Counts bytes from 1. `line` is the line that the position is on.
pub fn Source.column(self, line: Int, position: Int) -> Int {
  position - @line_starts[line - 1] + 1
}

pub fn Source.starts_line(self, at: Int) -> Bool {
  at == 0 or @tokens[at - 1].last_line < @tokens[at].line
}

// Steps over one token, or over a whole pair of brackets.
pub fn Source.after(self, at: Int) -> Int { max(at, @tokens[at].partner) + 1 }

pub fn Source.inside(self, open: Int) -> Span {
  Span { start: open + 1, end: @tokens[open].partner }
}

// Finds the first token of the span that passes the test, without looking inside brackets.
pub fn Source.find_outer(self, span: Span, wanted: fn(Int) -> Bool) -> Int? {
  var at = span.start
  while at < span.end {
    if wanted(at) { return at }
    at = @after(at)
  }

  none
}

pub fn Source.has_outer(self, span: Span, texts: [Str]) -> Bool {
  @find_outer(span, at => @reads_any(at, texts)) is not none
}

// Splits the span at each separator that isn't inside brackets.
pub fn Source.split(self, span: Span, separator: Str) -> List<Span> {
  var parts = List<Span>(), start = span.start
  while @find_outer(Span { start, end: span.end }, at => @reads(at, separator)) is some(end) {
    parts.push(Span { start, end })
    start = end + 1
  }

  parts.push(Span { start, end: span.end })
  parts
}

pub fn Source.are_compiled_together(self, first: Int, second: Int) -> Bool {
  @tokens[first].section == @tokens[second].section
}

pub fn Source.is_string(self, at: Int) -> Bool { @kind(at) is some(:string | :marked_string) }

// Decodes no escapes, and returns any token but a string as it is.
pub fn Source.unquoted(self, at: Int) -> [u8] {
  text = @text(at)
  if @kind(at) == :string { return text[1..text.size - 1] }
  if @kind(at) != :marked_string { return text }

  (prefix, some(rest)) = text.cut('"') else panic("a marked string has quotes")
  quoted = rest.cut_last('"').0
  margin = if prefix.ends_with("R") { quoted.find_or_end('(') + 1 } else { 0 }  // as in R"x(a)x"
  quoted[margin..quoted.size - margin]
}

// The name that a word or a string holds.
pub fn Source.name(self, at: Int) -> Text { @unquoted(at).utf8_lossy() }

// Writes the span without its comments, and on one line. Line breaks are kept only beside
// directives and inside braces, where they may end statements.
pub fn Source.excerpt(self, span: Span) -> Text {
  var text = "", depth = 0
  for at in span.start..span.end {
    if at > span.start and @tokens[at - 1].end < @tokens[at].start {
      keeps_break = depth > 0 or @kind(at) == :directive or @kind(at - 1) == :directive
      text += if keeps_break and @starts_line(at) { "\n" } else { " " }
    }

    if @reads(at, "\{") { depth += 1 } else if @reads(at, "}") { depth -= 1 }
    text += @text(at).utf8_lossy()
  }

  text
}

// A line ends with LF, CR LF or a lone CR.
pub fn ends_line(bytes: [u8], at: Int) -> Bool {
  bytes[at] == '\n' or (bytes[at] == '\r' and bytes.get(at + 1) != '\n')
}
