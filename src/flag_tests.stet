// Finds the places where source code asks for a flag's value.
import ./lexer { word_bytes }
import ./tokens { Source, Span }

// A call or a prefix may be qualified, as `flags.isOn` and `Flags::` are.
pub data Syntax { calls: List<Text> = default_calls, prefixes: List<Text> = [] }

pub const default_calls: List<Text> = [
  "isEnabled", "IsEnabled", "is_enabled", "isFeatureEnabled", "IsFeatureEnabled",
  "is_feature_enabled",
]

// The span includes any receiver and arguments, as in `app.flags.isEnabled("beta", user)`.
pub data FlagTest { name: Text, span: Span }

// A call or a prefix, cut before its last word.
type Pattern { qualifier: [u8], word: [u8] }

fn pattern_of(text: [u8]) -> Pattern {
  cut = (text.find_last_where(byte => not word_bytes.has(byte) and byte < 128) else -1) + 1
  Pattern { qualifier: text[..cut], word: text[cut..] }
}

fn Pattern.qualifies(self, source: Source, word_at: Int) -> Bool {
  var rest = @qualifier, at = word_at
  while not rest.is_empty() {
    if at == 0 { return false }
    at -= 1
    rest = rest.strip_suffix(source.text(at)) else return false
  }

  true
}

// In `not (*flags).isEnabled("a")`, the first word looks like a function, but isn't in the
// receiver.
const operator_words: [Str] = [
  "not", "compl", "sizeof", "typeof", "void", "await", "co_await", "yield", "throw", "return",
]

// Steps back over a receiver such as `Flags.get().`, but not over a `?.`, after which the call may
// not be made.
fn receiver_start(source: Source, word_at: Int) -> Int {
  var start = word_at
  while source.is_member_access(start - 1) and not source.reads(start - 1, "?.") {
    owner = if source.reads(start - 2, ")") {
      source.tokens[start - 2].partner - 1
    } else {
      start - 2
    }

    if source.kind(owner) != :word or source.is_keyword(owner, operator_words) { break }
    start = owner
  }

  start
}

fn read_call(source: Source, at: Int, calls: [Pattern]) -> FlagTest? {
  has_literal_argument = source.reads(at + 1, "(")
    and source.kind(at + 2) == :string
    and source.reads_any(at + 3, [")", ","])

  if not has_literal_argument { return none }
  if not calls.any(call => call.word == source.text(at) and call.qualifies(source, at)) {
    return none
  }

  FlagTest {
    name: source.unquoted(at + 2).utf8_lossy(),
    span: Span { start: receiver_start(source, at), end: source.after(at + 1) },
  }
}

fn read_prefixed_name(source: Source, at: Int, prefix: Pattern) -> FlagTest? {
  name = try source.text(at).strip_prefix(prefix.word)
  if name.is_empty() or not prefix.qualifies(source, at) { return none }
  if source.reads(at + 1, "(") or source.is_member_access(at + 1) or source.is_assignment(at + 1) {
    return none
  }

  FlagTest {
    name: name.utf8_lossy(),
    span: Span { start: receiver_start(source, at), end: at + 1 },
  }
}

pub fn find_flag_tests(source: Source, syntax: Syntax) -> List<FlagTest> {
  calls = syntax.calls.map(call => pattern_of(call))
  prefixes = syntax.prefixes.map(prefix => pattern_of(prefix))
  var tests = List<FlagTest>()
  for at, token in source.tokens {
    if token.kind is not :word { continue }
    var found = read_call(source, at, calls)
    for prefix in prefixes {
      if found is none { found = read_prefixed_name(source, at, prefix) }
    }

    if found is some(test) { tests.push(test) }
  }

  tests
}
