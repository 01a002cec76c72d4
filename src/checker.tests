// Tests each kind of finding. The finer points have a file for each subject, such as exits.tests.
import ./reports { dead_ranges, report }

test "a settled flag kills one side of a branch" {
  expect report(:java, ["if (ON) \{", "a();", "} else \{", "b();", "c();", "}"])
    == ["1: always true: ON", "4-5: dead code: the condition on line 1 is always true"]

  expect report(:go, ["if x := f(); OFF && x \{", "a()", "} else \{", "b()", "}"])
    == ["1: always false: OFF && x", "2: dead code: the condition on line 1 is always false"]

  expect dead_ranges(:rust, ["while OFF \{", "a();", "}"]) == "2"
}

test "an arm that's always taken kills all the later ones" {
  code = ["if (a) \{", "} else if (ON) \{", "} else if (OFF) \{", "b();", "} else \{", "}", "c();"]
  expect dead_ranges(:csharp, code) == "3-6"
}

test "a simpler condition is suggested" {
  expect report(:c, ["if (ON && (a || OFF) && BETA) x();"])
    == ["1: simplify: ON && (a || OFF) && BETA  ==>  a && BETA"]
}

test "a decided condition that makes a call says so" {
  expect report(:c, ["if (save() && OFF) \{}"])
    == ["1: always false: save() && OFF (keep its calls and effects: save() && false)"]
}

test "what isn't settled gets no finding" {
  expect report(:c, ["if (BETA && !!(a)) x(); else y();", "while (true) z();"]).is_empty()
  expect report(:c, [`if (isEnabled("new")) x(); else y();`])
    == [`1: unknown flag: "new" isn't in the register`]
}

test "a range has columns if it shares a line with live code" {
  expect dead_ranges(:c, ["if (false) a(); b();"]) == "1:12-1:15"
  expect dead_ranges(:c, ["if (OFF) \{", "a();", "b(); } c();"]) == "2:1-3:4"
}

test "nothing more is reported inside dead code, except unknown flags" {
  expect report(:c, ["if (OFF) \{", `if (ON && isEnabled("new")) a(); else b();`, "}"]).size == 3
}

test "branches are found inside functions, callbacks and conditions" {
  expect dead_ranges(:javascript, ["class A \{ f() \{ g([() => \{ if (OFF)", "a()", "}]) } }"])
    == "2"
  expect dead_ranges(:javascript, ["if (xs.some(x => \{ if (OFF)", "a()", "})) b()"]) == "2"
  expect dead_ranges(:rust, ["let x = if ON \{ 1 } else \{", "2", "};"]) == "2"
}

test "each test of an unknown flag is reported, wherever it stands" {
  code = each(
    "if (ON) return; x = NEW;",
    "if (OFF) \{ NEW; }",
    "f(() => a ? NEW : b);",
    `isEnabled("on", NEW);`,
    "if (OFF && NEW) \{}",
  )
  entries = report(:javascript, [code.replace("NEW", `flags.isEnabled("new", user)`)])
  expect entries.filter(entry => entry.contains("unknown flag"))
    == [`1: unknown flag: "new" isn't in the register`]
}

test "a test is found inside a string's interpolation, or with its name in backticks" {
  (language, code) = each(
    (Language.javascript, "x = `a $\{isEnabled('new') ? 1 : 2}`"),
    (Language.javascript, "isEnabled(`new`)"),
    (Language.go, "IsEnabled(`new`)"),
    (Language.csharp, `x = $"{IsEnabled("new")}";`),
  )
  expect report(language, [code]) == [`1: unknown flag: "new" isn't in the register`]
}

// Each of these puts code, which is CODE, inside other code.
fn wrappers_of(language: Language) -> List<Text> {
  match language {
    :javascript => [
      "`$\{CODE}`",
      "tag`a'$\{b} \\$\{ $\{CODE} //`",
      "`$\{CODE}$\{b}`",
      `f({ a: CODE })`,
    ]
    :csharp => [
      `$"{CODE}"`,
      `$"{{ {a,5} {CODE:#,##0} }}"`,
      `@$"\""{CODE}"`,
      `$"""a"b{CODE}"""`,
      `$$"""{ "a": {{CODE}} }"""`,
      "(a ? CODE : b)",
    ]
    :c | :go | :java | :rust => ["f(CODE)", "a[CODE]", `T{CODE}`]
  }
}

test "a test is found however it's nested in other code" (language: Language, picks: [u8?; 4]) {
  wrappers = wrappers_of(language)
  var code = `isEnabled("new")`
  for pick in picks {
    if pick is some(index) {
      code = wrappers[Int(index) % wrappers.size].replace("CODE", code)
    }
  }

  expect report(language, ["if (OFF) \{", "x = {code};", "}", "live();"]).last_items(2) == [
    "2: dead code: the condition on line 1 is always false",
    `2: unknown flag: "new" isn't in the register`,
  ]
}
