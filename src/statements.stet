// Groups tokens into statements, as far as branches need.
//
// This knows no language's full grammar, so it errs in one direction. Where it can't tell where a
// statement ends, it ends it early and marks it as cut, and what it doesn't understand is plain
// code.
import ./tokens { Source, Span }

// `is_standalone` is false if the statement may be part of the one before it, as the `if` is in
// `for (…) if (…) return`.
pub data Statement { span: Span, form: Form, is_standalone: Bool, is_cut: Bool }

pub type Form =
  | plain(List<Block>)
  | exit(List<Block>)  // return, throw, break, continue or goto
  | branch(arms: List<Arm>, otherwise: Block?)
  | repeat(Arm)
  | label
  | directive

// The contents of a pair of brackets, or a body without braces.
pub data Block { span: Span, statements: List<Statement> }

// An `if`, an `else if` or a `while`. `header` is the condition with any statement before it, as in
// Go's `if x := f(); x > 0`.
pub data Arm { keyword: Int, header: Block, condition: Span, body: Block }

// A part of a statement, and where it ends.
type Parsed<T> { value: T, end: Int, is_cut: Bool }

// A line break after one of these doesn't end a statement.
const joining_words: [Str] = [
  "new", "typeof", "delete", "throw", "instanceof", "in", "extends", "function", "class", "else",
  "do",
]

// A line break after one of these may or may not, since it can also be a name, a type or a whole
// expression.
const unclear_endings: [Str] = [
  ">", ">>", "!", "await", "yield", "void", "of", "as", "satisfies", "keyof", "async",
]

fn begins_exit(source: Source, at: Int) -> Bool {
  // C and C++ aren't told apart, and in C, `throw(a)` and `throw = a` use an ordinary name.
  if source.language is :c and source.reads(at, "throw") {
    return source.kind(at + 1) is not some(:open | :symbol) or source.reads_any(at + 1, [";", "::"])
  }

  source.is_keyword(at, ["return", "break", "continue"])
    or (source.language is :c | :csharp | :go and source.is_keyword(at, ["goto"]))
    or (source.language is not :go | :rust and source.is_keyword(at, ["throw"]))
}

pub fn begins_case(source: Source, at: Int) -> Bool {
  source.language is not :rust
    and (source.is_keyword(at, ["case"])
      or (source.is_keyword(at, ["default"]) and source.reads_any(at + 1, [":", "->"])))
}

// Says whether the token is the `)` of a header such as `for (…)`, which a body has to follow.
pub fn closes_header(source: Source, at: Int) -> Bool {
  if not source.reads(at, ")") { return false }
  keyword = source.tokens[at].partner - 1
  source.is_keyword(keyword, ["if", "while", "for", "switch", "catch"]) or match source.language {
    :csharp => source.is_keyword(keyword, ["foreach", "using", "lock", "fixed"])
    :java => source.is_keyword(keyword, ["synchronized"])
    :javascript => source.is_keyword(keyword, ["with"])
      or (source.reads(keyword, "await") and source.reads(keyword - 1, "for"))
    :c | :go | :rust => false
  }
}

// Says whether the line break before `at` may end a statement.
pub fn may_end_line(source: Source, at: Int) -> Bool {
  last = at - 1
  if source.kind(last) == :symbol and not source.reads_any(last, ["++", "--", ">", ">>", "!"]) {
    return false
  }

  if source.language is :go { return true }
  if closes_header(source, last) or source.is_keyword(last, joining_words) { return false }
  if source.is_keyword(last, ["return", "break", "continue", "debugger"])
      or source.is_keyword(last - 1, ["break", "continue"])
      or source.reads_any(last, unclear_endings) {
    return true
  }

  match source.tokens[at].kind {
    :symbol => source.reads_any(at, ["++", "--", "!", "~", "@", "#"])
    :open => source.language is :javascript
      and (source.reads(at, "\{") or source.reads_any(last, ["++", "--", "}"]))
    else => true
  }
}

// Says whether a statement that stops before `at`, without a semicolon, certainly ends there.
fn is_certain_end(source: Source, at: Int) -> Bool {
  source.reads(at, "else")
    or (not source.language.needs_semicolons
      and source.starts_line(at)
      and may_end_line(source, at)
      and source.kind(at) == :word
      and not source.reads_any(at - 1, unclear_endings)
      and not source.reads_any(at, ["instanceof", "in", "of", "as", "satisfies", "extends"]))
}

fn parse_plain(source: Source, span: Span) -> Parsed<Form> {
  is_exit = begins_exit(source, span.start)
  stops_at_lines = not (is_exit and source.language.needs_semicolons)
  var has_clauses = source.language is :go and source.reads_any(span.start, ["for", "switch"])
  var blocks = List<Block>(), at = span.start, is_cut = false
  loop {
    current = at
    at = source.after(current)
    if source.kind(current) == :open { blocks.push(parse_block(source, source.inside(current))) }
    if source.reads(current, "\{") { has_clauses = false }
    if at >= span.end or (source.reads(current, ";") and not has_clauses) { break }

    if not is_exit
        and source.reads(current, "\{")
        and not source.reads_any(at, [";", ".", ",", "catch", "finally"]) {
      is_cut = source.kind(at) != :word and current != span.start
      break
    }

    // In the middle of a C# statement, `default` is a value, as in `a ? default : b`.
    if source.is_keyword(at, ["if", "else"])
        or (begins_case(source, at) and source.language is not :csharp)
        or source.kind(at) == :directive
        or (stops_at_lines and source.starts_line(at) and may_end_line(source, at)) {
      is_cut = not is_certain_end(source, at)
      break
    }
  }

  Parsed { value: if is_exit { :exit(blocks) } else { :plain(blocks) }, end: at, is_cut }
}

// No statement begins with one of these.
const infix_symbols: [Str] = ["=", "?", ":", "??", "?.", "&&", "||", "==", "!=", "===", "!==", "<<"]

// Says whether a statement can end as the span does, though no semicolon follows.
fn may_lack_semicolon(source: Source, span: Span) -> Bool {
  last = span.end - 1
  if closes_header(source, last) or source.is_keyword(last, ["do", "try", "catch", "finally"]) {
    return false
  }

  match source.language {
    // It may be a macro, or a line of assembly.
    :c => source.reads(last, ")")
      or (source.kind(last) == :word and not begins_exit(source, last))
      or source.has_outer(span, ["_asm", "__asm"])
    :csharp | :java => false
    :go | :javascript | :rust => not source.reads(last, ":")
  }
}

// Says whether a body without braces certainly goes on. `body` is what's been read, and `part` is
// the last statement in that.
fn goes_on(source: Source, body: Span, part: Statement) -> Bool {
  (last, next) = (body.end - 1, body.end)
  if source.reads(next, "else") or source.kind(next) == :directive { return false }
  if part.form is not :plain(_) { return part.form is :label }
  if not source.reads(last, "}") {
    return part.is_cut and not may_lack_semicolon(source, part.span)
  }

  // In C, these two can be ordinary names.
  if source.reads(next, "catch") { return source.has_outer(body, ["try"]) }
  if source.reads(next, "finally") { return source.language is not :c }

  // Otherwise, it goes on only if the braces were a part of an expression.
  source.reads_any(next, infix_symbols)
    or (not source.starts_line(next) and source.has_outer(body, ["="]))
}

fn count_dos(source: Source, span: Span) -> Int {
  source.split(span, "do")[1..].count(rest => source.is_keyword(rest.start - 1, ["do"]))
}

// A body without braces is one statement of the language, but may be read here as several, as
// `for (…) if (…) a();` and `do a(); while (…);` are.
fn parse_bare_body(source: Source, span: Span) -> Parsed<Block> {
  var body = Block { span: Span { start: span.start, end: span.start }, statements: [] }
  var is_unfinished = true, is_cut = false, open_dos = 0
  while body.span.end < span.end {
    rest = Span { start: body.span.end, end: span.end }
    if not is_unfinished and not (open_dos > 0 and source.reads(rest.start, "while")) { break }
    part = if is_unfinished {
      parse_statement(source, rest, is_standalone: body.statements.is_empty())
    } else {
      parse_do_ending(source, rest) else break
    }

    if not is_unfinished { open_dos -= 1 }
    if part.form is :plain(_) { open_dos += count_dos(source, part.span) }
    body.span.end = part.span.end

    // An `else` after an `if` that wasn't understood mustn't be given to the `if` around it.
    is_lost = part.form is :plain(_) and source.reads(rest.start, "if")
    is_cut = part.is_cut or is_lost
    is_unfinished = body.span.end < span.end and goes_on(source, body.span, part)
    body.statements.push(part)
    if is_lost { break }
  }

  Parsed { end: body.span.end, is_cut: is_cut or open_dos > 0, value: body }
}

// `owner` is the keyword of the whole statement.
fn parse_body(source: Source, owner: Int, span: Span) -> Parsed<Block>? {
  if span.is_empty() or not source.are_compiled_together(owner, span.start) { return none }
  if source.reads(span.start, "\{") {
    inside = source.inside(span.start)
    if not source.are_compiled_together(owner, inside.end) { return none }
    return Parsed { value: parse_block(source, inside), end: inside.end + 1, is_cut: false }
  }

  if source.kind(span.start) == :directive { return none }
  parse_bare_body(source, span)
}

// Finds the brace that ends a condition in Go or Rust. A condition can have braces of its own, and
// then this gives up.
fn find_body_brace(source: Source, span: Span) -> Int? {
  brace = try source.find_outer(span, at => {
    source.reads_any(at, ["\{", "=>"]) or source.is_keyword(at, [
      "if", "match", "unsafe", "async", "loop", "func", "struct", "interface",
    ])
  })

  if not source.reads(brace, "\{") { return none }

  // After `const`, an operator or a macro's `!`, the brace begins an operand.
  if source.reads(brace - 1, "const") { return none }
  if source.kind(brace - 1) == :symbol and not source.reads_any(brace - 1, ["?", ">", ">>"]) {
    return none
  }

  next = source.after(brace)
  if next >= span.end or source.kind(next) == :word or source.reads_any(next, [";", ","]) {
    return brace
  }

  may_continue =
    source.language is :rust and source.reads_any(next, ["\{", "&&", "||", ".", "==", "!="])
  if source.starts_line(next) and not may_continue { brace } else { none }
}

// Returns the header after the keyword that begins the span, and where the body starts.
fn find_header(source: Source, span: Span) -> (Span, Int)? {
  start = span.start + 1
  if not source.language.has_parenthesized_conditions {
    brace = try find_body_brace(source, Span { start, end: span.end })
    return (Span { start, end: brace }, brace)
  }

  open = if source.reads(start, "constexpr") { start + 1 } else { start }
  if source.reads(open, "(") { (source.inside(open), source.after(open)) } else { none }
}

fn arm_of(source: Source, keyword: Int, header: Span, take body: Block) -> Arm {
  parts = source.split(header, ";")
  Arm { keyword, header: parse_block(source, header), condition: parts[parts.size - 1], body }
}

fn parse_arm(source: Source, owner: Int, span: Span) -> Parsed<Arm>? {
  if not source.are_compiled_together(owner, span.start) { return none }
  (header, body_start) = try find_header(source, span)
  if header.is_empty() { return none }
  Parsed { value, end, is_cut } =
    try parse_body(source, owner, Span { start: body_start, end: span.end })
  Parsed { value: arm_of(source, span.start, header, value), end, is_cut }
}

fn parse_branch(source: Source, span: Span) -> Parsed<Form>? {
  first = try parse_arm(source, span.start, span)
  var end = first.end, is_cut = first.is_cut, otherwise: Block? = none
  var arms: List<Arm> = [take first.value]
  while not is_cut and otherwise is none and end < span.end and source.reads(end, "else") {
    rest = Span { start: end + 1, end: span.end }
    is_cut = true
    if source.reads(rest.start, "if") {
      arm = parse_arm(source, span.start, rest) else break
      (end, is_cut) = (arm.end, arm.is_cut)
      arms.push(take arm.value)
    } else {
      body = parse_body(source, span.start, rest) else break
      (end, is_cut) = (body.end, body.is_cut)
      otherwise = take body.value
    }
  }

  Parsed { value: :branch(arms, otherwise), end, is_cut }
}

// Reads the `while (…);` of a do-while, as a loop with no body.
fn parse_do_ending(source: Source, span: Span) -> Statement? {
  (header, after) = try find_header(source, span)
  if header.is_empty() { return none }
  has_semicolon = after < span.end and source.reads(after, ";")
  nothing = Block { span: Span { start: after, end: after }, statements: [] }
  Statement {
    span: Span { start: span.start, end: if has_semicolon { after + 1 } else { after } },
    form: :repeat(arm_of(source, span.start, header, nothing)),
    is_standalone: false,
    is_cut: source.language.needs_semicolons and not has_semicolon,
  }
}

fn parse_loop(source: Source, span: Span, is_while_unclear: Bool) -> Parsed<Form>? {
  (header, body_start) = try find_header(source, span)
  if header.is_empty() or source.has_outer(header, [";"]) { return none }
  if source.language is :go and source.has_outer(header, ["range"]) { return none }

  // The `while` of a do-while has no body, and JavaScript needs no semicolon to show that.
  follows_do = source.reads(span.start - 1, "}")
    and source.reads(source.tokens[span.start - 1].partner - 1, "do")

  if follows_do or (is_while_unclear and not source.reads(body_start, "\{")) {
    ending = try parse_do_ending(source, span)
    return Parsed { value: take ending.form, end: body_start, is_cut: not follows_do }
  }

  Parsed { value, end, is_cut } = try parse_arm(source, span.start, span)
  Parsed { value: :repeat(value), end, is_cut }
}

fn label_end(source: Source, span: Span) -> Int? {
  if begins_case(source, span.start) {
    return (try source.find_outer(span, at => source.reads_any(at, [":", "->", ";"]))) + 1
  }

  if source.kind(span.start) == :word and source.reads(span.start + 1, ":") {
    span.start + 2
  } else {
    none
  }
}

fn parse_special(source: Source, span: Span, is_while_unclear: Bool) -> Parsed<Form>? {
  at = span.start
  if source.kind(at) == :directive {
    return Parsed { value: :directive, end: at + 1, is_cut: true }
  }

  // A named label is part of the next statement, since `break name` leaves that statement.
  if label_end(source, span) is some(end) {
    return Parsed { value: :label, end, is_cut: not begins_case(source, at) }
  }

  if source.is_keyword(at, ["if"]) { return parse_branch(source, span) }
  if source.is_keyword(at, [if source.language is :go { "for" } else { "while" }]) {
    return parse_loop(source, span, is_while_unclear)
  }

  none
}

// Reads the statement at the start of the span.
fn parse_statement(
  source: Source,
  span: Span,
  is_standalone: Bool,
  is_while_unclear: Bool = false,
) -> Statement {
  max_depth 1000

  parsed = parse_special(source, span, is_while_unclear) else parse_plain(source, span)
  Parsed { value, end, is_cut } = take parsed
  Statement { span: Span { start: span.start, end }, form: value, is_standalone, is_cut }
}

// Returns where the statement at the start of the span ends, if that's certain.
pub fn statement_end(source: Source, span: Span) -> Int? {
  statement = parse_statement(source, span, is_standalone: true)
  if statement.is_cut { none } else { statement.span.end }
}

// After a JavaScript `do` without braces, `while (a) {…}` may be that loop's end and then a block.
fn find_bare_do(source: Source, span: Span) -> Int? {
  if source.language is not :javascript { return none }
  source.find_outer(span, at => source.reads(at, "do") and not source.reads(at + 1, "\{"))
}

pub fn parse_block(source: Source, span: Span) -> Block {
  var statements = List<Statement>(), at = span.start, is_standalone = true
  bare_do = find_bare_do(source, span) else span.end
  while at < span.end {
    is_while_unclear = at > bare_do
    var statement =
      parse_statement(source, Span { start: at, end: span.end }, is_standalone, is_while_unclear)
    if is_while_unclear and statement.form is :repeat(arm) and not arm.body.span.is_empty() {
      statement.form = :plain([arm.header, arm.body])
    }

    at = statement.span.end
    is_standalone = not statement.is_cut
    statements.push(statement)
  }

  Block { span, statements }
}
