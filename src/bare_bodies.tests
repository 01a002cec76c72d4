// Tests where a body without braces ends.
import ./language { Language }
import ./reports { dead_ranges, report }

test "an empty body isn't dead code" {
  expect dead_ranges(:c, [each("if (OFF) \{}", "if (OFF);", "do a(); while (OFF);")]) == ""
}

test "a dead body without braces doesn't take in the next line" {
  body = each(
    "await (a || b)",
    "lock(a)",
    "yield",
    "x = y as void",
    "i++",
    "continue outer",
    "debugger",
    "return () => \{}",
  )
  expect dead_ranges(:javascript, ["if (OFF)", body, "live()"]) == "2"
  expect dead_ranges(:javascript, [
    "if (OFF)",
    each("i++", "continue outer", "return () => \{}"),
    "[a, b] = [b, a]",
  ]) == "2"
}

test "a block after a do-while without braces isn't its body" {
  start = each("do a();", "do a()\n", "if (b) do a();", "do if (b) \{ a() }")
  expect dead_ranges(:javascript, ["{start} while (OFF){each(" ", "\n")}\{ live() }"]) == ""
  expect dead_ranges(:javascript, ["while (OFF)", "\{", "a()", "}"]) == "3"
}

test "a dead body without braces takes in an if under a loop" {
  expect report(:javascript, [
    "if (OFF)",
    "for (const a of items)",
    "if (OFF || a.ok)",
    "send(a);",
    "done();",
  ]) == ["1: always false: OFF", "2-4: dead code: the condition on line 1 is always false"]

  expect dead_ranges(:csharp, [
    "if (OFF)",
    "foreach (var x in xs)",
    "if (x.Ok)",
    "Send(x);",
    "else",
    "Skip(x);",
    "else",
    "Live();",
    "Done();",
  ]) == "2-6"
}

// Each of these makes one statement out of another, which is BODY. None leaves an `if` open.
fn enclosures_of(language: Language) -> List<Text> {
  common: List<Text> = [
    "for (i = 0; i < n; i++)\nBODY",
    "for (;;) BODY",
    "for (;;)\n\{\nBODY\n}",
    "while (a)\nBODY",
    "do\nBODY\nwhile (OFF || a);",
    "do \{\nBODY\n} while (a);",
    "if (OFF || a)\nBODY\nelse\nb();",
    "if (a)\nb();\nelse\nBODY",
    "try \{\nBODY\n}\ncatch (E) \{\n}",
    "try\n\{\n}\ncatch (E)\n\{\nBODY\n}",
  ]
  own: List<Text> = match language {
    :c => ["for (auto x : xs)\nBODY", "[[likely]]\nBODY", "switch (a)\nBODY"]
    :csharp => [
      "foreach (var x in xs)\nBODY",
      "await foreach (var x in xs)\nBODY",
      "using (var x = Open())\nBODY",
      "lock (a)\nBODY",
      "fixed (int* p = a)\nBODY",
    ]
    :java => ["for (X x : xs)\nBODY", "outer:\nBODY", "try (X x = f()) \{\n}\nfinally \{\nBODY\n}"]
    :javascript => [
      "for await (x of xs)\nBODY",
      "with (a)\nBODY",
      "outer:\nBODY",
      "do\nBODY\nwhile (a)",
      "try \{\n}\ncatch\n\{\n}\nfinally\n\{\nBODY\n}",
    ]
    :go | :rust => []
  }

  common + own
}

// Statements with no other in them. Most have a line break or a brace where one could end.
fn simple_statements_of(language: Language) -> List<Text> {
  match language {
    :c => [
      "a();",
      "return\na;",
      "in >>\na;",
      "out << \"a\"\n\"b\";",
      "out << T\{1}\n<< a;",
      `a = T{1} + b;`,
    ]
    :csharp => [
      "a();",
      "await\na();",
      "a = from b in c\nselect b;",
      "a = b ? new T \{}\n: c;",
      `a = new T {} as U;`,
    ]
    :java => ["a();", "break;", "a = (T)\nb;", `a = new int[] {1}[0];`]
    :javascript => ["a()", "a();", "return", "a = b\n? \{}\n: \{}", `a = {} as T`, `var { a } = b`]
    :go | :rust => []
  }
}

fn expect_whole_body(language: Language, body: Str) {
  size = body.lines().size
  for after in ["live();", "else\nlive();", "while (b)\nlive();", "if (b)\nlive();"] {
    expect report(language, ["if (OFF)", body, after]).size == 2
    for header in ["if (OFF)", "if (ON) live(); else", "while (OFF)"] {
      if after.starts_with("else") and header != "if (OFF)" { continue }
      expect dead_ranges(language, [header, body, after])
        == if size == 1 { "2" } else { "2-{size + 1}" }
    }
  }
}

test "a dead body without braces is covered whole, and nothing more is" {
  language = each(Language.c, Language.csharp, Language.java, Language.javascript)
  enclosures = enclosures_of(language) + ["BODY"]
  inner =
    each(simple_statements_of(language) + enclosures.map(code => code.replace("BODY", "a();")))
  expect_whole_body(language, each(enclosures).replace("BODY", inner))
}

test "so is one that's nested more deeply" (first: u8, picks: [u8; 5]) {
  for language in [Language.c, Language.csharp, Language.java, Language.javascript] {
    (statements, enclosures) = (simple_statements_of(language), enclosures_of(language))
    var body = statements[Int(first) % statements.size]
    for pick in picks {
      body = enclosures[Int(pick) % enclosures.size].replace("BODY", body)
    }

    expect_whole_body(language, body)
  }
}

test "a body without braces stops where it may have ended" {
  (language, code) = each(
    (Language.java, "if (OFF)\nif (a) b = 1; else \{\n} live();"),
    (Language.c, "if (OFF)\nfor (;;) \{\n} ++live;"),
    (Language.javascript, "if (OFF)\ndo a = 1; while (b\n) live();"),
  )
  expect dead_ranges(language, [code]) == "2:1-3:1"

  expect dead_ranges(:c, ["if (OFF)", `for (;;) {}`, each("finally", "catch") + "(live);"]) == "2"
  expect dead_ranges(:c, ["if (OFF)", each("for (;;) LOG(a)", "__asm int 3"), "if (a) live();"])
    == "2"
  expect dead_ranges(:c, ["if (OFF)", "for (;;)", "#if X", "a();", "#endif", "live();"]) == "2"
  expect dead_ranges(:c, ["if (OFF)", "for (;;) if (a)", "again: live();"]) == ""
  expect dead_ranges(:rust, ["if ON \{} else", "$block", "live();"]) == "2"
}

test "leaving out a body's braces never makes more code dead" {
  language = each(Language.c, Language.csharp, Language.java, Language.javascript)
  header = if language is :csharp {
    each("foreach (var x in xs)", "lock (x)")
  } else {
    "for (i = 0; i < n; i++)"
  }

  body = each(
    enclosures_of(language) + [
      "for (;;) \{\nBODY\n}",
      "while (a) \{\nBODY\n}",
      "later = () => \{\nBODY\n};",
      "do \{\nBODY\n} while (disable(\"staged\"));",
      "try \{\nBODY\n}\ncatch (E) \{ disable(\"staged\"); }",
    ]
  ).replace("BODY", `if (!STAGED) a(); else b();`)

  if report(language, ["if (STAGED) \{", header, "\{", body, "} }"]).is_empty() {
    expect report(language, ["if (STAGED) \{", header, body, "}"]).is_empty()
  }
}
