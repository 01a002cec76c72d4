// Finds the places where source code asks for a flag's value.
import ./constants { Constants }
import ./lexer { word_bytes }
import ./outline { last_word }
import ./register { Register }
import ./statements { closes_header }
import ./tokens { Source, Span }

// A call or a prefix may be qualified, as `flags.isOn` and `Flags::` are.
pub data Syntax {
  calls: List<Text> = default_calls,
  prefixes: List<Text> = [],
  follows_names: Bool = false,
}

pub const default_calls: List<Text> = [
  "isEnabled", "IsEnabled", "is_enabled", "isFeatureEnabled", "IsFeatureEnabled",
  "is_feature_enabled",
]

// A test's flag is unclear if the constants that its argument matches disagree.
pub type Naming = one(Text) | unclear(List<Text>)

pub type TestForm =
  | prefixed_name       // FLAG_beta
  | call_with_string    // isEnabled("beta")
  | call_with_constant  // isEnabled(Flags.BETA)

// The span includes any receiver and arguments, as in `app.flags.isEnabled("beta", user)`.
// `name_span` is the token that holds the name, or the constant that stands for it.
pub data FlagTest { flag: Naming, form: TestForm, name_span: Span, span: Span }

pub fn FlagTest.settled_value(self, register: Register) -> Bool? {
  if @flag is :one(name) { register.settled_value(name) } else { none }
}

// After a `?.`, the test may not be made, and then it's neither true nor false.
pub fn FlagTest.is_optional(self, source: Source) -> Bool {
  for at in @span.start..@name_span.start {
    if source.reads(at, "?.") { return true }
  }

  false
}

// A call or a prefix, cut before its last word.
type QualifiedWord { qualifier: [u8], word: [u8] }

fn cut_qualifier(text: [u8]) -> QualifiedWord {
  claim if is_one_word(text) { result.qualifier.is_empty() and result.word == text }

  cut = (text.find_last_where(byte => not word_bytes.has(byte) and byte < 128) else -1) + 1
  QualifiedWord { qualifier: text[..cut], word: text[cut..] }
}

// What comes before a flag's name in the same word: `FLAG_` for that prefix, and nothing for
// `flags.`.
pub fn Syntax.joined_prefixes(self) -> List<List<u8>> {
  @prefixes.map(prefix => copy cut_qualifier(prefix).word)
}

pub fn ends_in_name(call: [u8]) -> Bool {
  cut_qualifier(call).word.first() is some(byte) and not byte.is_digit()
}

// After a value, as in `flags!.`, this `!` does nothing when the code runs.
fn may_assert_non_null(source: Source, at: Int) -> Bool {
  source.language is :csharp | :javascript and source.reads(at, "!")
}

fn QualifiedWord.qualifies(self, source: Source, word_at: Int) -> Bool {
  claim if @qualifier.is_empty() { result }

  var rest = @qualifier, at = word_at
  while not rest.is_empty() {
    if at == 0 { return false }
    at -= 1
    if rest.strip_suffix(source.text(at)) is some(shorter) {
      rest = shorter
    } else if not (may_assert_non_null(source, at) and source.reads(at + 1, ".")) {
      return false
    }
  }

  true
}

// In `not (*flags).isEnabled("a")`, the first word looks like a function, but isn't in the
// receiver.
const operator_words: [Str] = [
  "not", "compl", "sizeof", "typeof", "void", "await", "co_await", "yield", "throw", "return",
]

// A JavaScript private name begins at its `#`.
fn name_start(source: Source, word_at: Int) -> Int {
  if source.language is :javascript and source.reads(word_at - 1, "#") {
    word_at - 1
  } else {
    word_at
  }
}

// Steps back from the last token of one link in a receiver, such as `get()`, `all![i]` or the `0`
// of Rust's `self.0`. Returns none if it doesn't begin with a name or such a field.
fn link_start(source: Source, last: Int) -> Int? {
  var at = last
  while source.reads_any(at, [")", "]"]) or may_assert_non_null(source, at) {
    if closes_header(source, at) { return none }
    at = source.tokens[at].partner - 1
  }

  match try source.kind(at) {
    :word if not source.is_keyword(at, operator_words) => name_start(source, at)
    :number if source.is_member_access(at - 1) => at
    else => none
  }
}

// Steps back over a receiver such as `Flags.get().`, but not over a `?.`, after which the call may
// not be made.
fn receiver_start(source: Source, word_at: Int) -> Int {
  var start = name_start(source, word_at)
  while source.is_member_access(start - 1) and not source.reads(start - 1, "?.") {
    start = link_start(source, start - 2) else break
  }

  start
}

fn is_call_at(source: Source, at: Int, calls: [QualifiedWord]) -> Bool {
  calls.any(call => call.word == source.text(at) and call.qualifies(source, at))
}

// What a call's first argument begins with, if that names a flag.
type Argument { flag: Naming, form: TestForm, end: Int }

fn read_constant(source: Source, start: Int, constants: Constants) -> Argument? {
  first = if source.reads(start, "::") and source.reads(start + 2, "::") {
    start + 1
  } else {
    start
  }

  if source.kind(first) != :word { return none }
  words = Span { start: first, end: last_word(source, first) + 1 }

  // Here a dot reads an object's field, and never a constant.
  if source.language is :c | :rust and source.has_outer(words, ["."]) { return none }
  Argument { flag: try constants.follow(source, words), form: :call_with_constant, end: words.end }
}

fn read_call(
  source: Source,
  at: Int,
  calls: [QualifiedWord],
  constants: read Constants?,
) -> FlagTest? {
  claim if result is some(test) and source.is_string(arguments_at(source, at) + 1) {
    is_test_at(test, source, at)
  }

  open = if source.reads(at + 1, "?.") { at + 2 } else { at + 1 }
  if not (source.reads(open, "(") and is_call_at(source, at, calls)) { return none }
  Argument { flag, form, end } = if source.is_string(open + 1) {
    Argument { flag: :one(source.name(open + 1)), form: :call_with_string, end: open + 2 }
  } else {
    try read_constant(source, open + 1, try constants)
  }

  if not source.reads_any(end, [")", ","]) { return none }
  FlagTest {
    flag,
    form,
    name_span: Span { start: open + 1, end },
    span: Span { start: receiver_start(source, at), end: source.after(open) },
  }
}

fn read_prefixed_name(source: Source, at: Int, prefix: QualifiedWord) -> FlagTest? {
  name = try source.text(at).strip_prefix(prefix.word)
  if name.is_empty() or not prefix.qualifies(source, at) { return none }
  if source.reads(at + 1, "(") or source.is_member_access(at + 1) or source.is_assignment(at + 1) {
    return none
  }

  FlagTest {
    flag: :one(name.utf8_lossy()),
    form: :prefixed_name,
    name_span: Span { start: at, end: at + 1 },
    span: Span { start: receiver_start(source, at), end: at + 1 },
  }
}

// Where the arguments would open, if the token is a function's name.
spec fn arguments_at(source: Source, at: Int) -> Int {
  if source.reads(at + 1, "?.") { at + 2 } else { at + 1 }
}

// Says whether the tokens begin a call such as `isEnabled("name")` or `isEnabled?.("name")`, of a
// function that the syntax names without a qualifier.
spec fn begins_plain_call(source: Source, syntax: Syntax, at: Int) -> Bool {
  open = arguments_at(source, at)
  source.kind(at) == :word
    and (any call in syntax.calls { call.bytes == source.text(at) and is_one_word(call) })
    and source.reads(open, "(")
    and source.kind(open + 1) is some(:string | :marked_string)
    and (source.reads(open + 2, ")") or source.reads(open + 2, ","))
}

spec fn is_one_word(text: [u8]) -> Bool {
  every byte in text { word_bytes.has(byte) }
}

// Says whether it's the test that the call at this token makes.
spec fn is_test_at(test: FlagTest, source: Source, at: Int) -> Bool {
  open = arguments_at(source, at)
  test.flag == :one(source.unquoted(open + 1).utf8_lossy()) and test.span.end == source.after(open)
}

pub fn find_flag_tests(
  source: Source,
  syntax: Syntax,
  constants: read Constants? = none,
) -> List<FlagTest> {
  // No such call is missed, wherever it stands.
  claim every at in 0..source.tokens.size {
    if begins_plain_call(source, syntax, at) {
      any test in result { is_test_at(test, source, at) }
    }
  }

  calls = syntax.calls.map(call => cut_qualifier(call))
  prefixes = syntax.prefixes.map(prefix => cut_qualifier(prefix))
  var tests = List<FlagTest>(), last_name_end = 0
  for at, token in source.tokens {
    invariant every done in 0..at {
      if begins_plain_call(source, syntax, done) {
        any test in tests { is_test_at(test, source, done) }
      }
    }

    if token.kind is not :word { continue }
    var found = read_call(source, at, calls, constants)
    for prefix in prefixes {
      invariant if begins_plain_call(source, syntax, at) {
        found is some(test) and is_test_at(test, source, at)
      }

      // A constant such as `FLAG_OLD` stands for its string, and isn't a second test.
      if found is none and at >= last_name_end { found = read_prefixed_name(source, at, prefix) }
    }

    if found is some(test) {
      last_name_end = test.name_span.end
      tests.push(test)
    }
  }

  tests
}
