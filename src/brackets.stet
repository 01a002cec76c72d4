// Pairs brackets, and checks them as a step of its own, since a macro may open a block or close
// one.
import ./lexer { InvalidSource }
import ./tokens { Source, Span, Token }

// Pairs what it can from this token on. A bracket that's left over stays its own partner.
pub fn pair(edit tokens: [Token], start: Int) {
  var open = List<Int>()
  for at in start..tokens.size {
    if tokens[at].kind is :open { open.push(at) }
    if tokens[at].kind is :close and open.pop() is some(partner) {
      tokens[at].partner = partner
      tokens[partner].partner = at
    }
  }
}

// Fails unless each bracket in the span has been paired with one of its own kind.
pub fn check(source: Source, span: Span) {
  var unclosed: Int? = none
  for at in span.start..span.end {
    token = source.tokens[at]
    if token.kind is :open and token.partner == at { unclosed = at }
    if token.kind is not :close { continue }

    closer = Char(source.bytes[token.start])
    if token.partner == at {
      fail InvalidSource { line: token.line, reason: "this {closer} closes nothing" }
    }

    partner = source.tokens[token.partner]
    opener = Char(source.bytes[partner.end - 1])
    if (opener, closer) is not ('(', ')') | ('[', ']') | ('{', '}') {
      fail InvalidSource {
        line: token.line,
        reason: "this {closer} doesn't match the {opener} on line {partner.line}",
      }
    }
  }

  if unclosed is some(at) {
    fail InvalidSource {
      line: source.tokens[at].line,
      reason: "this {source.text(at).utf8_lossy()} isn't closed",
    }
  }
}
