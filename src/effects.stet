// Judges whether an operand, or a test of a flag, does anything besides giving a value.
import ./calls { has_call, has_output_argument }
import ./flag_tests { FlagTest }
import ./tokens { Source, Span }

const harmless_symbols: List<Text> = [
  ".", "?.", "::", "->", "==", "!=", "===", "!==", "<", ">", "<=", ">=", "+", "-", "*", "/", "%",
  "&", "|", "^", "!", "~", "&&", "||",
]

// Says whether the token is an operator that changes something, waits or jumps.
fn is_effect(source: Source, at: Int) -> Bool {
  source.is_assignment(at) or source.reads_any(at, ["++", "--", "await"]) or match source.language {
    :c => source.is_keyword(at, ["co_await", "co_yield", "throw"])
    :csharp | :java => source.is_keyword(at, ["throw"])
    :go => source.reads(at, "<-")
    :javascript => source.is_keyword(at, ["yield", "delete"])
    :rust => source.reads_any(at, ["?", "?.", "return", "break", "continue"])
  }
}

// Says whether the span assigns, counts, waits or jumps. A call only counts for an argument that it
// may fill in.
pub fn has_plain_effect(source: Source, span: Span) -> Bool {
  var depth = 0
  for at in span.start..span.end {
    if source.reads(at, "\{") { depth += 1 } else if source.reads(at, "}") { depth -= 1 }
    initializes_field = depth > 0 and source.language is :c | :csharp and source.reads(at, "=")
    if is_effect(source, at) and not initializes_field { return true }
  }

  has_output_argument(source, span)
}

// Says whether the span only reads and compares. Anything that isn't understood may have an effect.
pub fn is_pure(source: Source, span: Span) -> Bool {
  for at in span.start..span.end {
    follows_operator = at == span.start or source.tokens[at - 1].kind is :symbol | :open
    is_harmless = match source.tokens[at].kind {
      // `f<T>(…)`, `f!(…)`, `f?.(…)`, a tagged template and Rust's `f![…]` are calls too.
      :open | :string if source.text(at).first() is some('(' | '`') =>
        at == span.start or (follows_operator and not source.reads_any(at - 1, [">", "!", "?."]))
      :word | :number | :string => follows_operator and not is_effect(source, at)
      :symbol =>
        harmless_symbols.any(symbol => source.reads(at, symbol)) and not is_effect(source, at)
      :open =>
        source.reads(at, "[") and not (source.language is :rust and source.reads(at - 1, "!"))
      :close => true
      :marked_string | :literal | :directive => false
    }

    if not is_harmless { return false }
  }

  not has_call(source, span)
}

// Cuts a test into its receiver with the function's name, and its arguments after the flag's name.
fn callee_and_arguments(source: Source, test: FlagTest) -> (Span, Span) {
  last = test.span.end - 1
  if test.form is :prefixed_name { return (test.span, Span { start: last, end: last }) }
  (
    Span { start: test.span.start, end: source.tokens[last].partner },
    Span { start: test.name_span.end, end: last },
  )
}

// Says whether a test does nothing but ask, unlike `isEnabled("beta", nextUser())`.
pub fn is_pure_test(source: Source, test: FlagTest) -> Bool {
  (callee, arguments) = callee_and_arguments(source, test)
  source.split(callee, "#").all(names => is_pure(source, names))
    and source.split(arguments, ",").all(argument => is_pure(source, argument))
    and not has_output_argument(source, test.span)
}

pub fn has_inner_call(source: Source, test: FlagTest) -> Bool {
  (callee, arguments) = callee_and_arguments(source, test)
  has_call(source, callee) or has_call(source, arguments)
}
