// Splits source code into tokens. Its main job is to tell code from comments and literals.
part jsx

import ./brackets
import ./directives { Line }
import ./language { Language }
import ./sections
import ./tokens { Kind, Source, Span, Token, ends_line }

pub data InvalidSource { line: Int, reason: Text }

pub const word_bytes = ascii_set_where(c => c is 'a'..='z' | 'A'..='Z' | '0'..='9' | '_' | '$')

// Longer symbols come first, since the first match wins.
const long_symbols: List<Text> = [
  ">>>=", "===", "!==", "<<=", ">>=", "&&=", "||=", "??=", "**=", "&^=", "...", "..=", "&&", "||",
  "==", "!=", "<=", ">=", "++", "--", "+=", "-=", "*=", "/=", "%=", "&=", "|=", "^=", ":=", "=>",
  "->", "<-", "::", "?.", "??", "<<", ">>", "..",
]

const csharp_string_prefixes = ascii_set("$@")
const second_symbol_bytes = ascii_set("=<>&|?*^.+-:")

// In JavaScript, a slash or a `<` after one of these begins a literal.
const words_before_values: List<Text> = [
  "return", "typeof", "case", "in", "void", "delete", "throw", "else", "do", "yield", "await",
  "default", "instanceof",
]

type Lexer {
  language: Language,
  bytes: [u8],
  at: Int = 0,
  line_starts: List<Int>,
  tokens: List<Token> = [],
  token_start: Int = 0,
  is_in_directive: Bool = false,

  // These are only kept for JavaScript.
  follows_value: Bool = false,
  openers: List<Int> = [],          // the tokens of the brackets that are still open
  unclosed_tags: Set<Int> = Set(),  // Trying these again would take exponential time.
}

// Returns the size of the space that begins here, if one does. Unicode has two with no width, which
// it doesn't list as white space.
fn space_at(bytes: [u8], at: Int) -> Int? {
  (character, size) = try bytes.decode_char(at)
  if character.is_space() or character is '\u{200b}' | '\u{feff}' { size } else { none }
}

// Drops the spaces that the text begins with.
pub fn after_spaces(text: [u8]) -> [u8] {
  var rest = text
  while space_at(rest, 0) is some(size) { rest = rest[size..] }
  rest
}

// Outside ASCII, all but the spaces count as letters.
fn is_word_at(bytes: [u8], at: Int) -> Bool {
  byte = bytes.get(at) else return false
  word_bytes.has(byte) or (byte >= 128 and space_at(bytes, at) is none)
}

// Lists the words and numbers in any text, whether it's code, a string or a comment.
pub fn words_in(text: [u8]) -> List<Text> {
  var words = List<Text>(), at = 0
  while at < text.size {
    start = at
    while is_word_at(text, at) { at += 1 }
    if at > start {
      words.push(text[start..at].utf8_lossy())
    } else {
      at += space_at(text, at) else 1
    }
  }

  words
}

fn Lexer.sees(self, text: [u8]) -> Bool { @bytes[@at..].starts_with(text) }

fn Lexer.is_done(self) -> Bool { @at >= @bytes.size }

fn Lexer.is_at_line_end(self) -> Bool { @is_done() or @bytes[@at] is '\n' | '\r' }

fn Lexer.line_at(self, position: Int) -> Int {
  @line_starts.partition_point(start => start <= position)
}

fn Lexer.unclosed(self, start: Int, what: Str) -> InvalidSource {
  InvalidSource { line: @line_at(start), reason: "this {what} isn't closed" }
}

fn Lexer.end_token(edit self, kind: Kind) {
  @tokens.push(Token {
    kind,
    start: @token_start,
    end: @at,
    line: @line_at(@token_start),
    last_line: @line_at(@at),
    partner: @tokens.size,
    section: -1,
  })
}

// Moves past one byte, or past a backslash and what it escapes.
fn Lexer.skip_escaped(edit self) {
  if @sees("\\\r\n") { @at += 2 } else if @sees("\\") and @at + 1 < @bytes.size { @at += 1 }
  @at += 1
}

fn Lexer.skip_past(edit self, closer: [u8], start: Int, what: Str) {
  offset = @bytes[@at..].find_bytes(closer) else fail @unclosed(start, what)
  @at += offset + closer.size
}

fn Lexer.skip_run(edit self, byte: u8) -> Int {
  start = @at
  while @bytes.get(@at) == byte { @at += 1 }
  @at - start
}

fn Lexer.skip_line(edit self) {
  while not @is_at_line_end() {
    if @language is :c and (@sees("\\\n") or @sees("\\\r")) { @skip_escaped() } else { @at += 1 }
  }
}

fn Lexer.skip_block_comment(edit self) {
  start = @at
  @at += 2
  var depth = 1
  while depth > 0 {
    if @is_done() { fail @unclosed(start, "comment") }
    if @sees("*/") {
      depth -= 1
      @at += 2
    } else if @language is :rust and @sees("/*") {
      depth += 1
      @at += 2
    } else {
      @at += 1
    }
  }
}

fn Lexer.skip_blanks(edit self) {
  while not @is_done() {
    if @bytes[@at] <= ' ' {
      @at += 1
    } else if @sees("//") {
      @skip_line()
    } else if @sees("/*") {
      @skip_block_comment()
    } else if @sees("\\\n") or @sees("\\\r") {
      @at += 2
    } else if @bytes[@at] >= 128 and space_at(@bytes, @at) is some(size) {
      @at += size
    } else {
      return
    }
  }
}

// Moves past a quoted text. If it isn't closed, this returns false and stays put.
fn Lexer.try_quoted(edit self, quote: [u8], spans_lines: Bool = false) -> Bool {
  start = @at
  @at += quote.size
  while not @sees(quote) {
    if @is_done() or (not spans_lines and @is_at_line_end()) {
      @at = start
      return false
    }

    @skip_escaped()
  }

  @at += quote.size
  true
}

// The same for a regular expression, in whose classes a slash needs no escape.
fn Lexer.try_regex(edit self) -> Bool {
  start = @at
  @at += 1
  var is_in_class = false
  while not @is_at_line_end() {
    byte = @bytes[@at]
    @skip_escaped()
    if byte == '/' and not is_in_class { return true }
    if byte is '[' | ']' { is_in_class = byte == '[' }
  }

  @at = start
  false
}

// Reads the code in a string's `{…}`, from just after the opening brace. The text before it becomes
// a token, and the closing brace begins the next one.
fn Lexer.read_interpolation(edit self, string_start: Int) {
  max_depth 1000

  @end_token(if @token_start == string_start { :open } else { :literal })
  @follows_value = false
  var depth = 0
  loop {
    @skip_blanks()
    @token_start = @at
    if @is_done() or depth < 0 { fail @unclosed(string_start, "string") }
    if depth == 0 and @sees("}") { break }

    // A C# format, as in `{n:#,##0}`, isn't code.
    if depth == 0 and @language is :csharp and @sees(":") {
      @at += @bytes[@at..].find_or_end('}')
      @end_token(:literal)
      continue
    }

    kind = @read_token()
    if kind is :open { depth += 1 } else if kind is :close { depth -= 1 }
  }

  @at += 1
}

fn Lexer.read_template(edit self) -> Kind {
  start = @at
  @at += 1
  while not @sees("`") {
    if @is_done() { fail @unclosed(start, "string") }
    if @sees("$\{") {
      @at += 2
      @read_interpolation(start)
    } else {
      @skip_escaped()
    }
  }

  @at += 1
  if @token_start == start { :string } else { :literal }
}

// In a raw string, it takes as many braces to begin an interpolation as there are dollar signs.
fn Lexer.read_csharp_raw_string(edit self, start: Int) {
  dollar_count = @at - start
  closer = `"`.repeat(@skip_run('"'))
  while not @sees(closer) {
    if @is_done() { fail @unclosed(start, "string") }
    brace_count = @skip_run('{')
    if brace_count == 0 { @at += 1 }
    if 0 < dollar_count <= brace_count { @read_interpolation(start) }
  }

  @at += closer.size
}

// Moves past a C# string that's raw, verbatim or interpolated, if one starts here.
fn Lexer.read_csharp_string(edit self) -> Kind? {
  start = @at
  quote = @bytes.skip(start, csharp_string_prefixes)
  prefix = @bytes[start..quote]
  is_verbatim = prefix.has('@')
  is_raw = not is_verbatim and @bytes[quote..].starts_with(`"""`)
  if @bytes.get(quote) != '"' or (prefix.is_empty() and not is_raw) { return none }

  @at = quote
  if is_raw {
    @read_csharp_raw_string(start)
    return :literal
  }

  @at += 1
  loop {
    if @is_done() { fail @unclosed(start, "string") }
    if @sees("\{\{") or (is_verbatim and @sees(`""`)) {
      @at += 2
      continue
    }

    byte = @bytes[@at]
    if is_verbatim { @at += 1 } else { @skip_escaped() }
    if byte == '"' { return :marked_string }
    if byte == '{' and prefix.has('$') { @read_interpolation(start) }
  }
}

// Moves past the `s` or `sv` after a C++ string, if there is one.
fn Lexer.try_suffix(edit self) -> Bool {
  if @language is not :c { return false }
  end = @bytes.skip(@at, word_bytes)
  if not ["s", "sv"].any(suffix => @bytes[@at..end] == suffix.bytes) { return false }
  @at = end
  true
}

fn Lexer.read_string(edit self) -> Kind {
  if not @try_quoted(`"`, spans_lines: @language is :rust) { fail @unclosed(@at, "string") }
  if @try_suffix() { :marked_string } else { :string }
}

// Moves past the rest of a C, C++ or Rust string, if the word just read is the prefix of one.
fn Lexer.read_prefixed_string(edit self, start: Int) -> Kind? {
  word = @bytes[start..@at]
  if @language is :c and @sees(`"`) {
    if ["L", "u", "U", "u8"].any(prefix => word == prefix.bytes) {
      _ = @read_string()
      return :marked_string
    }

    if ["R", "LR", "uR", "UR", "u8R"].any(prefix => word == prefix.bytes) {
      delimiter_start = @at + 1
      @skip_past("(", start, "string")
      @skip_past(concat([")", @bytes[delimiter_start..@at - 1], `"`]), start, "string")
      _ = @try_suffix()
      return :marked_string
    }
  }

  if @language is :rust and ["r", "br", "cr"].any(prefix => word == prefix.bytes) {
    quote = @bytes.skip(@at, "#")
    if @bytes.get(quote) != '"' { return none }
    closer = concat([`"`, @bytes[@at..quote]])
    @at = quote + 1
    @skip_past(closer, start, "string")
    return if word == "r".bytes { :marked_string } else { :literal }
  }

  none
}

// Tells a quote that opens a literal from a Rust lifetime.
fn Lexer.apostrophe_opens_literal(self) -> Bool {
  if @language is not :rust { return true }
  (character, size) = @bytes.decode_char(@at + 1) else return false
  character == '\\' or @bytes.get(@at + 1 + size) == '\''
}

fn Lexer.read_literal(edit self) -> Kind? {
  start = @at
  if @language is :csharp and @read_csharp_string() is some(kind) { return kind }
  first = @bytes[start]
  match first {
    '"' if @language is :java and @sees(`"""`) => {
      if not @try_quoted(`"""`, spans_lines: true) { fail @unclosed(start, "string") }
      :literal
    }
    '"' => @read_string()
    '\'' if @apostrophe_opens_literal() and @try_quoted("'") => :string
    '`' if @language is :javascript => @read_template()
    '`' if @language is :go => {
      @at += 1
      @skip_past("`", start, "string")
      :string
    }
    '/' if @language is :javascript and not @follows_value and @try_regex() => :literal
    '<' if @language is :javascript and not @follows_value and @try_element() => :literal
    else => none
  }
}

fn Lexer.skip_directive(edit self) {
  while not @is_at_line_end() {
    if @language is :csharp or @sees("//") { return @skip_line() }
    if @sees("/*") {
      @skip_block_comment()
    } else if not (@bytes[@at] is '"' | '\'' and @try_quoted(@bytes[@at..@at + 1])) {
      @skip_escaped()
    }
  }
}

fn Lexer.read_word(edit self) -> Kind {
  start = @at
  is_number = @bytes[start].is_digit()
  while @bytes.get(@at) is some(byte) {
    is_in_number = is_number and match byte {
      // In Rust's `self.0.flags`, the number is a field.
      '.' if @language is :rust and is_word_at(@bytes, @at + 1) => @bytes[@at + 1].is_digit()
      '.' => not @sees("..")
      '\'' => @language is :c
      else => false
    }

    if not (is_word_at(@bytes, @at) or is_in_number) { break }
    @at += 1
  }

  if is_number { :number } else { @read_prefixed_string(start) else :word }
}

fn Lexer.read_punctuation(edit self) -> Kind {
  byte = @bytes[@at]
  if byte == '#' and @language is :c | :csharp and not @is_in_directive {
    @skip_directive()
    return :directive
  }

  if @bytes.get(@at + 1) is some(second) and second_symbol_bytes.has(second) {
    if long_symbols.first_where(symbol => @sees(symbol)) is some(symbol) {
      @at += symbol.size
      return :symbol
    }
  }

  @at += 1
  match byte {
    '(' | '[' | '{' => :open
    ')' | ']' | '}' => :close
    else => :symbol
  }
}

fn Lexer.text(self, index: Int) -> [u8] {
  token = @tokens.get(index) else return @bytes[..0]
  @bytes[token.start..token.end]
}

// Says whether the bracket opens a block, or a header such as `if (…)`. An object looks like a
// block, but nobody divides one.
fn Lexer.precedes_statement(self, opener: Int) -> Bool {
  keyword = opener - 1
  @text(opener) == "\{".bytes
    or (["if", "for", "while"].any(word => @text(keyword) == word.bytes)
      and not @is_member(keyword))
}

fn Lexer.is_member(self, index: Int) -> Bool {
  [".", "?.", "#"].any(access => @text(index - 1) == access.bytes)
}

// A literal with code in it adds several tokens.
fn Lexer.read_token(edit self) -> Kind {
  start = @at
  @token_start = start
  kind = @read_literal()
    else if is_word_at(@bytes, start) { @read_word() } else { @read_punctuation() }

  @end_token(if @token_start == start { kind } else { :close })
  if @language is :javascript {
    text = @bytes[start..@at]
    if kind is :open { @openers.push(@tokens.size - 1) }
    @follows_value = match kind {
      // `of` is only a keyword after a value.
      :word if text == "of".bytes => not @follows_value
      :word => @is_member(@tokens.size - 1) or not words_before_values.any(w => text == w.bytes)
      :number | :string | :marked_string | :literal => true
      :close => @openers.pop() is some(opener) and not @precedes_statement(opener)
      :symbol => @follows_value and ["++", "--", "!"].any(postfix => text == postfix.bytes)
      :open | :directive => false
    }
  }

  kind
}

fn Lexer.read_tokens(edit self) {
  loop {
    @skip_blanks()
    if @is_done() { break }
    _ = @read_token()
  }
}

// Lists each of the file's directives, followed by the tokens after its `#`.
fn tokenize_directives(file: Source) -> (List<Token>, List<Line>) {
  var lines = List<Line>()
  var lexer = Lexer {
    language: file.language,
    bytes: file.bytes,
    line_starts: file.line_starts,
    is_in_directive: true,
  }

  for at, token in file.tokens {
    if token.kind is not :directive { continue }
    lexer.tokens.push(Token { ..token, partner: lexer.tokens.size })
    lexer.bytes = file.bytes[..token.end]
    lexer.at = token.start + 1

    var is_whole = true
    start = lexer.tokens.size
    lexer.read_tokens() catch _ { is_whole = false }
    brackets.pair(edit lexer.tokens, start)
    lines.push(Line { at, span: Span { start, end: lexer.tokens.size }, is_whole })
  }

  (take lexer.tokens, lines)
}

// Returns the file's code, and then the code in its directives. Both have the same bytes and lines.
pub fn tokenize_parts(bytes: [u8], language: Language) -> List<Source> {
  if bytes.starts_with([0xff, 0xfe]) or bytes.starts_with([0xfe, 0xff]) {
    fail InvalidSource { line: 1, reason: "the file is UTF-16, so convert it to UTF-8" }
  }

  var line_starts: List<Int> = [0]
  for at in 0..bytes.size {
    if ends_line(bytes, at) { line_starts.push(at + 1) }
  }

  var lexer = Lexer { language, bytes, line_starts }
  if lexer.sees("\u{feff}") { lexer.at += 3 }
  if lexer.sees("#!/") { lexer.skip_line() }
  lexer.read_tokens()

  var source = Source {
    language,
    bytes,
    tokens: take lexer.tokens,
    line_starts: take lexer.line_starts,
  }

  (tokens, lines) = tokenize_directives(source)
  var inside = Source { language, bytes, tokens, line_starts: source.line_starts }
  for line in lines { directives.read_line(edit source, edit inside, line) }

  if not lines.is_empty() {
    sections.mark_sections(edit source)
    sections.hide_repeated_brackets(edit source)
  }

  brackets.pair(edit source.tokens, 0)
  brackets.check(source, source.whole())
  [source, inside]
}

pub fn tokenize(bytes: [u8], language: Language) -> Source {
  var parts = tokenize_parts(bytes, language)
  parts.remove(0)  // An index would copy all the tokens.
}
