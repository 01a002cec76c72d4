import ./language { Language }
import ./lexer { tokenize }

fn joined(source: Source, span: Span) -> Text {
  var text = ""
  for at in span.start..span.end { text += source.text(at).utf8_lossy() }
  text
}

fn describe_arm(source: Source, arm: Arm) -> Text {
  "{joined(source, arm.condition)} [{describe(source, arm.body)}]"
}

// A statement that's cut ends with an ellipsis.
fn describe(source: Source, block: Block) -> Text {
  var parts = List<Text>()
  for statement in block.statements {
    text = match statement.form {
      :plain(_) => joined(source, statement.span)
      :exit(_) => "EXIT"
      :label => "LABEL"
      :directive => "#"
      :repeat(arm) => "WHILE {describe_arm(source, arm)}"
      :branch(arms, otherwise) => arms.map(arm => "IF {describe_arm(source, arm)}").join(" ELSE ")
        + if otherwise is some(body) { " ELSE [{describe(source, body)}]" } else { "" }
    }

    parts.push(if statement.is_cut { "{text}…" } else { text })
  }

  parts.join(" | ")
}

fn outline(language: Language, code: Str) -> Text {
  source = tokenize(code, language)
  describe(source, parse_block(source, source.whole()))
}

test "a chain of branches is one statement" {
  expect outline(:java, `if (a) { x(); } else if (b) return; else { y(); } z();`)
    == "IF a [x();] ELSE IF b [EXIT] ELSE [y();] | z();"

  expect outline(:go, `if v := f(); v { x() } else { return }`) == "IF v [x()] ELSE [EXIT]"
  expect outline(:c, `if constexpr (a) x;`) == "IF a [x;]"
}

test "an else belongs to the nearest if" {
  expect outline(:c, "if (a) if (b) x; else y;") == "IF a [IF b [x;] ELSE [y;]]"
  expect outline(:c, "if (a) for (;;) if (b) x; else y;") == "IF a [for(;;)… | IF b [x;] ELSE [y;]]"
  expect outline(:c, "if (a) if consteval x; else y;") == "IF a [ifconstevalx;]… | elsey;"
}

test "a body without braces ends at its line if it has no semicolon" {
  expect outline(:javascript, "if (a) x()\nelse y()\nz()") == "IF a [x()] ELSE [y()] | z()"
  expect outline(:javascript, "if (a) x\n.y() +\n1\nz()") == "IF a [x.y()+1] | z()"
  expect outline(:javascript, "if (a) return\nz()") == "IF a [EXIT] | z()"
  expect outline(:javascript, "return a >\nb") == "EXIT… | b"
  expect outline(:c, "if (a) MACRO(x)\nz();") == "IF a [MACRO(x)…]… | z();"
  expect outline(:c, `if (a) EACH(x) { y; } z;`) == `IF a [EACH(x){y;}] | z;`
  expect outline(:c, "return\nx;") == "EXIT"
}

test "a header is joined to its body on the next line" {
  header = each("for (;;)", "for await (x of xs)", "with (x)")
  expect outline(:javascript, "{header}\nreturn") == "{header.replace(" ", "")}return"
  expect outline(:csharp, "lock (x)\nreturn;") == "lock(x)return;"
}

test "the while of a do-while has no body" {
  expect outline(:javascript, "do \{} while (a)\n\{ z() }") == `do{} | WHILE a [] | {z()}`
  expect outline(:javascript, "do x(); while (a)\nz()") == "dox(); | WHILE a []… | z()"
  expect outline(:rust, `while a { x() }`) == "WHILE a [x()]"
  expect outline(:go, `for a { x() }`) == "WHILE a [x()]"
}

test "labels are statements of their own" {
  expect outline(:c, "case 1: x; default: done: y;") == "LABEL | x; | LABEL | LABEL… | y;"
}

test "what only looks like a branch is plain code" {
  expect not outline(:javascript, `x.if(a); y = { if: 1 }`).contains("IF")
  expect not outline(:rust, `A if a => { x }`).contains("IF")
  expect not outline(:rust, `if a || unsafe { b } { x }`).contains("IF")
  expect not outline(:go, `if a || x == [1]int{1} { x() }`).contains("IF")
  expect not outline(:c, "if (a) \{\n#if X\n} else \{\n#endif\n}").contains("IF")
}
