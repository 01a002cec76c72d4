// Tests that text isn't taken for code, nor a name for a keyword, nor a template for a comparison.
import ./language { Language }
import ./reports { dead_ranges, report }

test "the text of a JSX element isn't code" {
  expect dead_ranges(:javascript, [
    "if (ON) \{",
    "banner = <p>",
    "Please",
    "continue to checkout</p>",
    "}",
    "live()",
  ]) == ""

  expect dead_ranges(:javascript, [
    "if (OFF) \{",
    "return <p>image/*</p>",
    "}",
    "live()",
    "if (a) \{ /* why */",
    "b() }",
  ]) == "2"

  text = each("see https://a.example", `{name}'s cart`, "1) first")
  expect report(:javascript, ["x = <p>{text} \{isEnabled('new') && 'a'}</p>"])
    == [`1: unknown flag: "new" isn't in the register`]
}

test "the rest of a returned JSX element isn't dead" {
  element = each("<A\nb=\"1\" />", "<p>one\ntwo</p>", "<p>a&nbsp;b</p>", "a ? <><br/>x;y</> : null")
  expect dead_ranges(:javascript, ["if (ON) return {element}"]) == ""
}

test "the code after a whole JSX element is" {
  value = each("<A b=\"1\" />", "<><p>a <b>c</b></p></>", "a<b", "f<T>(a)")
  expect dead_ranges(:javascript, ["if (ON) return {value};", "a()"]) == "2"
}

test "a statement can begin with a regular expression" {
  expect report(:javascript, [each("if (a)", "if (a) \{}"), "/[(]/.test(s) && b()"]).is_empty()
}

test "a C comment that ends with two backslashes takes in the next line" {
  expect report(:c, [`// C:\\`, "if (ON) return;", "live();"]).is_empty()
}

// Statements that hold some TEXT, and the characters that would end that text.
table Holder    | language: Language | code: Str                                 | reserved: Str {
  element       | :javascript        | `x = <p>TEXT</p>`                         | ""
  children      | :javascript        | `x = a ? <><b.I>TEXT</b.I>TEXT{a}TEXT<br />TEXT</> : b` | ""
  attribute     | :javascript        | `f(<A<B> /* c */ d-e="TEXT" {...f} g={<p>TEXT</p>} />)` | `"`
  after_cast    | :javascript        | `x = <T>(a: T) => { return <any>"TEXT" }` | `"`
  template      | :javascript        | "x = `TEXT$\{a}TEXT`"                     | "`"
  pattern       | :javascript        | `x = /[TEXT]/; if (f(a) / 2) /[TEXT]/.exec(s); {} /[TEXT]/.exec(s)` | "]"
  c_comment     | :c                 | "a(); /* TEXT */"                         | "/"
  c_raw         | :c                 | `x = R"-(TEXT)-";`                        | ""
  csharp_format | :csharp            | `x = $"TEXT{a:TEXT}";`                    | `"`
  go_raw        | :go                | "x = `TEXT`"                              | "`"
  java_string   | :java              | `x = "TEXT";`                             | `"`
  rust_raw      | :rust              | `x = r#"TEXT"#;`                          | ""
}

test "what a text says doesn't change the report" (holder: Holder, picks: List<u8>) {
  fragments: List<Text> = [
    "//",
    "/*",
    "*/",
    "'",
    `"`,
    "`",
    "(",
    ")",
    "[",
    "]",
    ";",
    `\\`,
    " ",
    "a",
    "return ",
    "if (OFF) a",
  ]
  allowed =
    fragments.filter(fragment => not fragment.bytes.any(byte => holder.reserved.bytes.has(byte)))
  code = holder.code.replace("TEXT", picks.map(pick => allowed[Int(pick) % allowed.size]).join(""))
  (off, on) = if holder.language.has_parenthesized_conditions {
    ("(OFF)", "(ON)")
  } else {
    ("OFF", "ON")
  }

  program = "if {off} \{\n{code}\n}\nif {on} \{\n{code}\n}"
  expect report(holder.language, [program, `f(isEnabled("new"));`]) == [
    "1: always false: OFF",
    "2: dead code: the condition on line 1 is always false",
    "4: always true: ON",
    `7: unknown flag: "new" isn't in the register`,
  ]
}

test "a name that's spelled like a keyword isn't one" {
  expect dead_ranges(:javascript, ["if (OFF)", "a = from / 2; b = to / 2;"]) == "2:1-2:13"
  expect dead_ranges(:javascript, ["if (OFF)", "this.#catch(e)", "live()"]) == "2"
  expect dead_ranges(:csharp, ["if (ON) a = @else + f();"]) == ""
  expect dead_ranges(:c, ["if (ON) throw(ball);", "live();"]) == ""
  expect dead_ranges(:c, ["if (ON) throw{each("", " E()", " ::E()", " 1")};", "a();"]) == "2"
}

// Lists legal ways to name a value that look like something else.
fn odd_names(language: Language) -> List<Text> {
  keywords = "if else while for do switch case default catch with in new return break throw"
  (prefixes, others) = match language {
    :c => ("", "throw from of yield lock")
    :csharp => ("@ this.@", "from of with")
    :go => ("", "throw while do catch in new")
    :java => ("", "from of in with lock")
    :javascript => ("this. this.#", "from of goto lock")
    :rust => ("r# self.r#", "self.0 self.0.1 throw case default")
  }

  prefixes.words().list().flat_map(prefix => keywords.words().map(word => "{prefix}{word}"))
    + others.words().map(word => Text(word))
}

test "what a value is named doesn't change the report" {
  language = each(Language.all)
  name = each(odd_names(language))
  plain_name = "q".repeat(name.size)
  statement =
    each("NAME(a)", "NAME = a", "a = NAME", "a = NAME / 2; b(c / 2)", `NAME.isEnabled("new")`)
  end = if language.needs_semicolons { ";" } else { "" }
  code = if language.has_parenthesized_conditions {
    "if (OFF)\n{statement}{end}\na();\nif (ON)\n{statement}{end}\nb();"
  } else {
    "if OFF \{\n{statement}{end}\n}\nif ON \{\n{statement}{end}\n}\nb();"
  }

  expect report(language, [code.replace("NAME", name)])
    == report(language, [code.replace("NAME", plain_name)])
}

test "a condition isn't cut inside nested template arguments, or at a Rust macro's braces" {
  expect report(:c, ["if (OFF && f<g<T> || b>(x)) \{}"]).is_empty()
  expect report(:rust, ["if OFF && m!\{a} as u8 == 1 || b \{ live() }"]).is_empty()
}

test "an operand with brackets of its own is kept whole, or the condition is left alone" (
  is_rust: Bool,
  first: u8,
  rest: [u8?; 3],
) {
  forms: List<Text> = if is_rust {
    [`m!{X} as u8 > 0`, `{X} as u8 > 0`, "const \{X}\n> c", "\{a || X}\n& c", `unsafe {X}`, `f(X)?`]
  } else {
    ["f<X>()", "v<X>", "v<a || X>", "t<X && b>::value", "t<v<X>&&>::value", "f<X || b>(c)"]
  }

  var operand = forms[Int(first) % forms.size]
  for pick in rest {
    if pick is some(index) {
      operand = operand.replace("X", forms[Int(index) % forms.size])
    }
  }

  entries = if is_rust {
    report(:rust, ["if ON && {operand} \{}"])
  } else {
    report(:c, ["if (ON && {operand}) \{}"])
  }

  for entry in entries {
    expect entry.replace("\n", " ").ends_with("==>  {operand.replace("\n", " ")}")
  }
}

test "comparisons aren't taken for template arguments" {
  rest =
    each("a<b && c<d", "a < b && c > (d)", "a<b && c>d", "f<g<T>>(a) && v<T>", "a<b && f<T>(c)")
  expect report(:c, ["if (ON && {rest}) \{}"]) == ["1: simplify: ON && {rest}  ==>  {rest}"]
}
