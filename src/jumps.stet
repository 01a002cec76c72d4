// Finds ways to reach code other than from the statement before it.
import ./tokens { Source, Span }

fn is_named_label(source: Source, at: Int) -> Bool {
  source.kind(at) == :word
    and source.reads(at + 1, ":")
    and not source.reads(at, "default")
    and (source.reads_any(at - 1, [";", "\{", "}", ")", ":", "else", "do"])
      or source.kind(at - 1) == :directive
      or source.starts_line(at))
}

// Only C and C++ can jump into a block, by a `goto` or by a `case` of a switch around it.
pub fn can_be_jumped_into(source: Source, span: Span) -> Bool {
  if source.language is not :c { return false }
  var own_switch_end = span.start
  for at in span.start..span.end {
    if is_named_label(source, at) { return true }
    if at < own_switch_end { continue }
    if source.reads(at, "case") or (source.reads(at, "default") and source.reads(at + 1, ":")) {
      return true
    }

    if source.reads(at, "switch") and source.reads(at + 1, "(") {
      body = source.after(at + 1)
      if source.reads(body, "\{") { own_switch_end = source.after(body) }
    }
  }

  false
}
