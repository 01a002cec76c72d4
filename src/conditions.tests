import ./flag_tests { Syntax, find_flag_tests }
import ./language { Language }
import ./lexer { tokenize }
import ./register as registers
import ./reports { expanded, shortened }

// Both the condition and the result use the shorthands, such as ON.
fn simplified(condition: Str, language: Language = :javascript) -> Text {
  (code, flags) = (expanded(condition), registers.parse(reports.flags))
  source = tokenize(code, language)
  var reader = ConditionReader(source, flags, find_flag_tests(source, Syntax {}))
  var memory = Memory(), facts = List<Formula>()
  formula = reader.read(source.whole(), edit memory)
  shortened(reader.write(logic.simplify(formula, edit facts)))
}

// A condition that isn't taken apart is one term, which is written in parentheses.
fn is_left_alone(condition: Str, language: Language = :javascript) -> Bool {
  written = simplified(condition, language)
  written == condition or written == "({condition})"
}

test "settled flags are replaced, and others are not" {
  expect simplified("ON && BETA") == "BETA"
  expect simplified("!ON || a.b > 1") == "a.b > 1"
  expect simplified(each("ON === true", "OFF != true", "OFF == false", "!!(ON)")) == "true"
  expect simplified(`app.flags.isEnabled("off", user())`) == "false"
  expect is_left_alone(`isEnabled("unknown")`)
}

test "precedence is kept" {
  expect simplified("a || b && OFF") == "a"
  expect simplified("(a || b) && ON && c") == "(a || b) && c"
  expect simplified("a && ON && b || c") == "(a && b) || c"
  expect simplified("!(ON && a == b)") == "!(a == b)"
  expect simplified("!(OFF || !a == b)") == "!(!a == b)"
  expect simplified("!(ON && !a instanceof B)") == "!(!a instanceof B)"
  expect simplified("(a ? b : c) && ON && (d = e)") == "(a ? b : c) && (d = e)"
  expect simplified(`ON && (a == T{})`, :go) == `(a == T{})`
}

test "a flag under any other operator is left alone" {
  expect is_left_alone(each("OFF && a ? b : c", "OFF && a, b", "a = b && OFF", "!ON == a", "f(ON)"))
  expect is_left_alone(each("a?.ON", "ON.value", "OFF || a ?? b", "ON == true + 1"))
  expect is_left_alone(each("OFF && a or b", "OFF && f<a || b>(x)", "OFF &&\n#if X\na\n#endif"), :c)
  expect is_left_alone(each("let A(a) = b && ON", "ON && a == &&b"), :rust)
}

test "an operand that's repeated has the same value, unless something ran in between" {
  expect simplified("a.b[0] && c && !a.b[0]") == "false"
  expect simplified("BETA && a && BETA") == "BETA && a"
  expect simplified("STAGED && f() && STAGED") == "STAGED && f()"

  expect is_left_alone("BETA && f() && BETA")
  expect is_left_alone(each("a && f() && !a", "f() && !f()", "a++ && !a++", "await a || !await a"))
  expect is_left_alone(`isEnabled("staged", u) && (u = v) && !isEnabled("staged", u)`)
  expect is_left_alone(`isEnabled("beta", f()) && !isEnabled("beta", f())`)
  expect is_left_alone(`isEnabled("beta", u) && !isEnabled("beta", v)`)
  expect is_left_alone("in >> x && !(in >> x)", :c)
}

test "a call that would have run is kept" {
  expect simplified("save() && OFF || a") == "(save() && false) || a"
  expect simplified("OFF && save() || a") == "a"
  expect simplified("a.operator==(b) && OFF", :c) == "a.operator==(b) && false"
}

test "comments and line breaks are dropped, except for line breaks between statements" {
  expect simplified("ON && a // why\n  > 1") == "a > 1"
  expect simplified("ON && f(() => \{ a\nb })") == "f(() => \{ a\nb })"
}

test "an awaited test of a settled flag is replaced" {
  expect simplified("a && !(await OFF)") == "a"
  expect simplified("a && await ON && !a") == "a && !a"
  expect is_left_alone("await BETA && !(await BETA)")
}

test "an operator that's a word isn't dropped with a test's receiver" {
  expect is_left_alone(each("not (*flags).OFF", "not ::OFF"), :c)
  expect is_left_alone("typeof (flags).OFF")
  expect simplified("current(app).OFF") == "false"
}

test "a jump or a macro in a Rust condition is kept" {
  expect simplified("(a || continue) && OFF", :rust) == "(a || continue) && false"
  expect simplified("next![] && OFF", :rust) == "next![] && false"
}

test "a flag that isn't in the register needn't be either true or false" {
  expect is_left_alone(`isEnabled("new") === true || isEnabled("new") === false`)
  expect simplified("BETA === true || BETA === false") == "true"
}

test "a prefixed name is a test like any other" {
  source = tokenize("flags.on && flags.beta && !flags.off && flags.beta", :javascript)
  flags = registers.parse("flag,production\non,on\noff,off\nbeta,10%")
  var reader =
    ConditionReader(source, flags, find_flag_tests(source, Syntax { prefixes: ["flags."] }))
  var memory = Memory(), facts = List<Formula>()
  formula = reader.read(source.whole(), edit memory)
  expect reader.write(logic.simplify(formula, edit facts)) == "flags.beta"
}

test "a template may run code, so it's kept" {
  expect simplified("`$\{save()}` && OFF") == "`$\{save()}` && false"
  tagged = each("sql`a`", "sql<Row>`a`")
  expect simplified("{tagged} && OFF") == "{tagged} && false"
}

test "an assignment in a settled test's arguments is kept" {
  expect simplified(`isEnabled("on", u = next) && u.admin`)
    == `(isEnabled("on", u = next) || true) && u.admin`
}

test "Rust's ? and C++'s co_await are kept" {
  expect simplified("config?.ready && OFF", :rust) == "config?.ready && false"
  expect simplified("co_await *task && OFF", :c) == "co_await *task && false"
}

// Each language's ways to have an effect without a call.
table effects_of(language: Language) -> Str {
  :c          => "x = y; x |= y; x++; --x; co_await *x; co_yield x; x ? y : throw z"
  :csharp     => "x = y; x ??= y; x++; --x; await x; x ?? throw y"
  :go         => "<-x"
  :java       => "x = y; x >>>= y; x++; --x"
  :javascript => "x = y; x ||= y; x++; --x; await x; yield x; delete x.y; [\{ x: y = z }]"
  :rust       => "x?; x?.y; x.await; x || return; x || break; x || continue; \{ x = y }"
}

test "no effect that would have run is dropped, wherever it stands" {
  language = each(Language.all)
  effect = each(effects_of(language).split(';').list()).trim()
  operand = each(
    "(E)",
    "!(E)",
    "a[E]",
    "(E) == a",
    `isEnabled("on", E)`,
    `isEnabled("off", a[E]) == false`,
    `isEnabled("beta", E)`,
    `flags(E).isEnabled("on")`,
  )
    .replace("(E)", "({effect})")
    .replace("[E]", "[{effect}]")
    .replace(" E)", " {effect})")

  condition = each("X && OFF", "X || ON", "ON && X && a", "!(X && OFF) && a").replace("X", operand)
  expect simplified(condition, language).contains(effect)
}

test "a settled test whose arguments only describe the user is dropped whole" {
  expect simplified(`isEnabled("on", { id: user?.id ?? 0 }) && a`) == "a"
  expect simplified(`isEnabled("on", new Context { Id = user.Id }) && a`, :csharp) == "a"
  expect simplified(`isEnabled("on", { .id = user->id() }) && a`, :c) == "a"
}
