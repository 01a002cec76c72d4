import ./bindings { Names }
import ./constants { Catalog }
import ./declarations { Declarations }
import ./lexer { tokenize }

fn found(code: Str, syntax: Syntax = Syntax {}) -> Text {
  source = tokenize(code, :c)
  var descriptions = List<Text>()
  for test in find_flag_tests(source, syntax) {
    text = source.bytes[source.tokens[test.span.start].start..source.tokens[test.span.end - 1].end]
    :one(name) = test.flag else panic("no constant is followed")
    descriptions.push("{name}: {text.utf8_lossy()}")
  }

  descriptions.join("; ")
}

test "a call is found with its receiver and arguments" {
  call = each(`isEnabled("a")`, `is_enabled('a', f(u))`, `Flags::get()->x.IsEnabled("a")`)
  expect found("x = !{call};") == "a: {call}"
}

test "a call without a literal name isn't a test" {
  expect found(each(`isEnabled(a)`, `isEnabled("a" + b)`, `isEnabled()`, `wasEnabled("a")`)) == ""
  expect found(`"isEnabled('a')" /* isEnabled("a") */`) == ""
}

test "a test knows its form" {
  source = tokenize(`const X = "a"; isEnabled("a"); isEnabled(X); FLAG_a`, :javascript)
  catalog = Catalog()
  constants = Constants(:javascript, Declarations.of(Names(source), "a.js"), catalog)
  expect find_flag_tests(source, Syntax { prefixes: ["FLAG_"] }, constants).map(test => test.form)
    == [:call_with_string, :call_with_constant, :prefixed_name]
}

test "a qualified call needs its qualifier" {
  syntax = Syntax { calls: ["flags.on"] }
  expect found(`on("a"); log.on("b"); myflags.on("c"); app.flags.on("d")`, syntax)
    == `d: app.flags.on("d")`
}

test "a prefix finds names that are read" {
  syntax = Syntax { prefixes: ["flags.", "FLAG_"] }
  expect found("flags.a == FLAG_B; FLAG_; x.c", syntax) == "a: flags.a; B: FLAG_B"
  expect found("flags.a = 1; flags.reload(); flags.b.set(1)", syntax) == ""
}
