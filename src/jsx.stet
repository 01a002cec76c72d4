// Reads a JSX element as a literal with code in it, so that its text is never taken for code.
part of lexer

type Tag { start: Int, name: List<u8> }

fn Lexer.read_tag_name(edit self) -> List<u8> {
  @skip_blanks()
  start = @at
  while is_word_at(@bytes, @at) or @bytes.get(@at) is some('.' | '-' | ':') { @at += 1 }

  @bytes[start..@at]
}

// Moves past the `<Option>` of `<Select<Option> …>`.
fn Lexer.skip_type_arguments(edit self) {
  var depth = 0
  while not @is_done() {
    if @sees("<") { depth += 1 } else if @sees(">") { depth -= 1 }
    @at += if @sees("=>") { 2 } else { 1 }
    if depth == 0 { return }
  }
}

// Reads the rest of an opening tag, and returns whether children follow it.
fn Lexer.read_attributes(edit self, start: Int) -> Bool {
  var has_children = true
  loop {
    if not @read_tag_name().is_empty() { continue }
    if @sees("<") {
      @skip_type_arguments()
      continue
    }

    byte = @bytes.get(@at) else fail @unclosed(start, "element")
    @at += 1
    match byte {
      '>' => return has_children
      '/' => has_children = false
      '=' => {}
      '"' | '\'' => @skip_past([byte], start, "string")
      '{' => @read_interpolation(start)
      else => fail @unclosed(start, "element")
    }
  }
}

// If this fails, `open` is left with the tags that weren't closed.
fn Lexer.read_element(edit self, edit open: List<Tag>) {
  start = @at
  while @at == start or not open.is_empty() {
    if @is_done() or @sees("}") { fail @unclosed(start, "element") }
    position = @at
    @at += 1
    match @bytes[position] {
      '{' => @read_interpolation(start)
      '<' if @sees("/") => {
        @at += 1
        name = @read_tag_name()
        @skip_blanks()
        if not (@sees(">") and open.last() is some(tag) and tag.name == name) {
          fail @unclosed(start, "element")
        }

        @at += 1
        _ = open.pop()
      }
      '<' => {
        open.push(Tag { start: position, name: @read_tag_name() })
        if not @read_attributes(start) { _ = open.pop() }
      }
      else => {}
    }
  }
}

// TypeScript's `<T>x` and `<T>(x: T) => x` begin as an element does, but are never closed. Then
// this returns false and stays put.
fn Lexer.try_element(edit self) -> Bool {
  (start, token_count, depth) = (@at, @tokens.size, @openers.size)
  if @unclosed_tags.has(start) { return false }

  var open = List<Tag>()
  @read_element(edit open) catch InvalidSource(_) {
    for tag in open { @unclosed_tags.add(tag.start) }
    @tokens.truncate(token_count)
    @openers.truncate(depth)
    @token_start = start
    @at = start
    return false
  }

  true
}
