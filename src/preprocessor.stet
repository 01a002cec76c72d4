// Deals with `#if`, whose conditions aren't evaluated: every branch of one is checked.
import ./lexer { space_at, tokenize, word_bytes }
import ./tokens { Source, Span }

type Directive = begin | alternative | end

// Returns what follows the `#` of a directive.
fn directive_text(source: Source, at: Int) -> [u8]? {
  if source.kind(at) != :directive { return none }
  var text = try source.text(at).strip_prefix("#")
  while space_at(text, 0) is some(size) { text = text[size..] }
  text
}

fn with_plain_spaces(text: [u8]) -> List<u8> {
  var plain = List<u8>(), at = 0
  while at < text.size {
    size = space_at(text, at)
    plain.push(if size is none { text[at] } else { ' ' })
    at += size else 1
  }

  plain
}

// A macro is defined for the code after it, whether or not the block that it's in ever runs.
pub fn changes_macros(source: Source, span: Span) -> Bool {
  for at in span.start..span.end {
    text = directive_text(source, at) else continue
    if text.starts_with("define") or text.starts_with("undef") { return true }
  }

  false
}

fn directive_at(source: Source, at: Int) -> Directive? {
  name = try directive_text(source, at)
  if name.starts_with("if") { return :begin }
  if name.starts_with("el") { return :alternative }
  if name.starts_with("endif") { :end } else { none }
}

// Names each branch of an `#if` by the index of the directive that begins it.
pub fn mark_sections(edit source: Source) {
  var sections = List<Int>()
  for at in 0..source.tokens.size {
    directive = directive_at(source, at)
    if directive is some(:alternative | :end) { _ = sections.pop() }
    if directive is some(:begin | :alternative) { sections.push(at) }
    if sections.last() is some(section) { source.tokens[at].section = section }
  }
}

fn is_if_zero(directive: [u8]) -> Bool {
  with_plain_spaces(directive[1..].cut('/').0).utf8_lossy().words().list() == ["if", "0"]
}

// The brackets that the branches of an open `#if` leave unpaired. The first branch of an `#if 0` is
// disabled.
type Conditional { is_disabled: Bool, earlier: List<Int> = [], current: List<Int> = [] }

fn Conditional.add(edit self, source: Source, bracket: Int) {
  if source.kind(bracket) == :close
      and @current.last() is some(last)
      and source.kind(last) == :open {
    _ = @current.pop()
  } else {
    @current.push(bracket)
  }
}

fn Conditional.end_branch(edit self, edit source: Source) {
  is_repeat = @current.map(at => source.text(at)) == @earlier.map(at => source.text(at))
  for at in replace(edit @current, []) {
    if is_repeat or @is_disabled {
      source.tokens[at].kind = :directive
      source.tokens[at].end = source.tokens[at].start
    } else {
      @earlier.push(at)
    }
  }

  @is_disabled = false
}

// Two branches may each open the same block, or close it. The later one's brackets then become
// empty directives, across which nothing is concluded. So do the stray brackets in an `#if 0`.
pub fn hide_repeated_brackets(edit source: Source) {
  var open = List<Conditional>()
  for at in 0..source.tokens.size {
    directive = directive_at(source, at)
    if directive == :begin {
      open.push(Conditional { is_disabled: is_if_zero(source.text(at)) })
    }

    edit innermost = open.last() else continue
    if source.tokens[at].kind is :open | :close { innermost.add(source, at) }
    if directive is some(:alternative | :end) { innermost.end_branch(edit source) }
    if directive == :end {
      finished = open.remove(open.size - 1)
      if edit open.last() is some(outer) {
        for bracket in finished.earlier { outer.add(source, bracket) }
      }
    }
  }
}

// A `#define` or an `#undef`. `value` is the string that it stands for, if it's just that.
pub data Macro { name: Text, value: Text?, body_words: List<Text> }

pub fn macro_at(source: Source, at: Int) -> Macro? {
  text = try directive_text(source, at)
  words = with_plain_spaces(text)
    .split_where(byte => byte < 128 and not word_bytes.has(byte))
    .filter(word => not word.is_empty())
    .map(word => word.utf8_lossy())
  ["define" | "undef", name, ..] = words else return none
  var macro = Macro { name, value: none, body_words: words[2..] }

  // A body with a stray bracket or quote isn't one string.
  line = tokenize(text, source.language) catch _ { return macro }
  if line.tokens.size == 3 and line.is_string(2) { macro.value = line.unquoted(2).utf8_lossy() }
  macro
}
