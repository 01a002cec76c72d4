// Words each finding as a line of the report, without the file's name.
import ./analysis { Cause, Finding }
import ./tokens { Source, Span }

// Says whether there's nothing but braces and `else` from `at` to that end of the line.
fn is_clear(source: Source, at: Int, step: Int, line: Int) -> Bool {
  var next = at
  while source.tokens.get(next) is some(token) and token.line <= line <= token.last_line {
    if not source.reads_any(next, ["\{", "}", "else"]) { return false }
    next += step
  }

  true
}

// Gives columns too if live code shares the first or last line, so that whole lines are never
// called dead unless they are.
fn dead_range(source: Source, span: Span) -> Text {
  (first, last) = (source.tokens[span.start], source.tokens[span.end - 1])
  if is_clear(source, span.start - 1, -1, first.line)
      and is_clear(source, span.end, 1, last.last_line) {
    return if first.line == last.last_line {
      "{first.line}"
    } else {
      "{first.line}-{last.last_line}"
    }
  }

  start = "{first.line}:{source.column(first.line, first.start)}"
  "{start}-{last.last_line}:{source.column(last.last_line, last.end - 1)}"
}

fn explain(source: Source, cause: Cause) -> Text {
  match cause {
    :condition(keyword, value) =>
      "the condition on line {source.tokens[keyword].line} is always {value}"
    :early_exit(keyword) =>
      "the branch on line {source.tokens[keyword].line} always jumps away before it"
  }
}

// Printing changes a literal that has a line break, a control character or bytes that aren't UTF-8.
// A suggestion with one would look right, but mean something else when pasted.
fn prints_exactly(source: Source, span: Span) -> Bool {
  for at in span.start..span.end {
    text = source.text(at).utf8() else return false
    for character in text.chars {
      if character.is_unsafe_to_print() { return false }
    }
  }

  true
}

fn call_warning(drops_call: Bool) -> Str {
  claim result.is_empty() != drops_call

  if drops_call { " (drops a call inside a flag test)" } else { "" }
}

pub fn describe(source: Source, finding: Finding) -> Text {
  // A suggestion is given whole, or else not at all.
  claim if finding.kind is :simpler(text, drops_call) and prints_exactly(source, finding.span) {
    result.ends_with("  ==>  {text}{call_warning(drops_call)}")
  }

  claim if finding.kind is :decided(_, some(text), drops_call)
      and prints_exactly(source, finding.span) {
    result.ends_with(" (keep its calls and effects: {text}){call_warning(drops_call)}")
  }

  // A line that gives a value or a suggestion says so if it drops a call.
  claim if finding.kind is :decided(_, _, true)
      or (finding.kind is :simpler(_, true) and prints_exactly(source, finding.span)) {
    result.ends_with(" (drops a call inside a flag test)")
  }

  claim if finding.kind is :decided(value, _, _) {
    source.tokens.get(finding.span.start) is some(token)
      and result.starts_with("{token.line}: always {value}: ")
  }

  claim if finding.kind is :unknown_flag(name) {
    source.tokens.get(finding.span.start) is some(token)
      and result == "{token.line}: unknown flag: \"{name}\" isn't in the register"
  }

  line = source.tokens[finding.span.start].line
  match finding.kind {
    :decided(value, remainder, drops_call) => {
      warning = match remainder {
        none => ""
        some(text) if prints_exactly(source, finding.span) =>
          " (keep its calls and effects: {text})"
        some(_) => " (keep its calls and effects)"
      }

      "{line}: always {value}: {source.excerpt(finding.span)}{warning}{call_warning(drops_call)}"
    }
    :simpler(text, drops_call) if prints_exactly(source, finding.span) =>
      "{line}: simplify: {source.excerpt(finding.span)}  ==>  {text}{call_warning(drops_call)}"
    :simpler(_, _) => "{line}: simplify by hand: {source.excerpt(finding.span)}"
    :dead(cause) => "{dead_range(source, finding.span)}: dead code: {explain(source, cause)}"
    :unknown_flag(name) => "{line}: unknown flag: \"{name}\" isn't in the register"
    :unclear_flag(argument, names) => {
      choices = names.join(`" or "`)
      "{line}: unclear flag: {source.excerpt(argument)} may be \"{choices}\""
    }
  }
}
