// Tests the code after a branch that always jumps away, and the other ways to reach code.
import ./language { Language }
import ./reports { dead_ranges, report }

test "a branch that always leaves kills the rest of its block" {
  expect report(:go, ["func f() \{", "a()", "if ON \{ return }", "b()", "c()", "}", "d()"])
    == ["3: always true: ON", "4-5: dead code: the branch on line 3 always jumps away before it"]

  expect dead_ranges(:javascript, ["a()", "if (!OFF) throw e", "b()"]) == "3"
  expect dead_ranges(:c, ["if (OFF) \{} else \{ a(); continue; }", "b();"]) == "2"
  expect dead_ranges(:c, ["if (a) \{ if (ON) return; } else return;", "b();"]) == "2"
}

test "a branch that may not leave, or that no decided condition makes leave, kills nothing" {
  branch = each(
    "if (BETA) return;",
    "if (a) \{ if (ON) return; }",
    "if (a) \{} else if (ON) return;",
    "if (ON) \{ if (a) return; }",
    "if (ON) \{ while (a) break; }",
    "if (ON) f(() => \{ return; });",
    "for (x of xs) if (ON) return;",
    "for (x of xs)\nif (ON) return;",
    "while (a)\nif (ON) return;",
    "try \{ if (ON) throw e; } catch (e) \{}",
    "name: if (ON) break name;",
    "if (a) return; else return;",
  )

  expect dead_ranges(:javascript, [branch, "b();"]) == ""
  expect dead_ranges(:rust, ["match x \{ A => if ON \{ return },", "B => b() }"]) == ""
}

test "what can be reached some other way ends the dead range" {
  expect dead_ranges(:java, ["switch (x) \{ case 1: if (ON) break;", "a();", "default:", "b(); }"])
    == "2"
  expect dead_ranges(:go, ["if ON \{ goto done }", "a()", "done:", "b()"]) == "2"
  expect dead_ranges(:c, ["if (ON) goto done;", "a();", `while (x) { done: b(); }`]) == "2"
  expect dead_ranges(:c, ["#if X", "if (ON) return;", "#endif", "b();"]) == ""
  expect dead_ranges(:c, ["if (ON) \{", "#if X", "a(); return;", "#endif", "}", "b();"]) == ""
  expect dead_ranges(:javascript, ["if (ON) return f()", "a()", "async function f() \{}"]) == "2"
  expect dead_ranges(:csharp, ["if (ON) return F();", "a();", "int F() => 1;"]) == "2"
  expect dead_ranges(:rust, ["if ON \{ return f(); };", "a();", "fn f() \{}"]) == "2"
}

test "a block that can be jumped into isn't dead" {
  expect dead_ranges(:c, ["if (OFF) \{", "failed: a();", "}"]) == ""
  expect dead_ranges(:c, ["switch (x) \{ case 0: if (ON) a(); else \{", "case 1: b();", "} }"])
    == ""
  expect report(:c, [`if (STAGED) { again: a(); if (!STAGED) b(); }`]).is_empty()
  expect dead_ranges(:c, ["if (OFF) \{", `switch (x) { case 1: a(); default: b(); }`, "}"]) == "2"
}

test "a statement in Go doesn't take in the label after it" {
  statement = each("lock(m)", "x = in", "return new")
  expect dead_ranges(:go, ["if ON \{ goto done }", statement, "done:", "live()"]) == "2"
}

test "C#'s default value isn't a label" {
  expect dead_ranges(:csharp, ["if (ON) \{ x = ok ? default : throw e; }", "live();"]) == ""
}

test "a label is seen after a Go loop's semicolon, and after a C attribute" {
  expect dead_ranges(:go, ["if ON \{ goto done }", "for range x \{};", "done:", "live()"]) == "2"
  expect dead_ranges(:c, ["if (OFF) \{ [[maybe_unused]] done: live(); }"]) == ""
}

test "a declaration that earlier code can use isn't dead" {
  declaration = each("class A \{}", "record A(int B);", "enum A \{}", "[Pure]\nstatic void F() \{}")
  expect dead_ranges(:csharp, ["if (ON) return;", "a();", declaration]) == "2"
  expect dead_ranges(:javascript, ["if (ON) throw e", "a()", `import "setup"`]) == "2"
  expect dead_ranges(:rust, [
    "if ON \{ return; }",
    `println!("a");`,
    each("thread_local! \{ static A: u8 = 1; }", "pub\nfn f() \{}", "extern crate a;"),
  ]) == "2"
}

test "a TypeScript type or a C# extern function after a return isn't dead" {
  expect dead_ranges(:javascript, ["if (ON) return x as A", "a()", "type A = number"]) == "2"
  expect dead_ranges(:csharp, ["if (ON) return F();", "a();", "static extern int F();"]) == "2"
}

// One of each kind of declaration that code before it in the block can use.
fn hoisted_declarations(language: Language) -> List<Text> {
  match language {
    :csharp => [
      "class A \{}",
      "struct A \{}",
      "interface A \{}",
      "enum A \{}",
      "record A(int B);",
      "delegate void A();",
      "namespace A \{}",
      "void F() \{}",
      "int F() => 1;",
      "T F<T>()\nwhere T : new() \{}",
      "[DllImport(\"a\")]\nstatic extern int F();",
    ]
    :javascript => [
      "function f() \{}",
      "async function* f() \{}",
      "import a from 'a'",
      "export \{ a }",
      "type A<T> = \{ a: T }",
      "interface A \{}",
      "declare const a: A",
      "const enum A \{}",
      "enum A \{}",
      "namespace A \{}",
    ]
    :rust => [
      "fn f() \{}",
      "const A: u8 = 1;",
      "static A: u8 = 1;",
      "struct A;",
      "enum A \{}",
      "union A \{}",
      "type A = B;",
      "trait A \{}",
      "impl A \{}",
      "mod a \{}",
      "use a::b;",
      "extern \{}",
    ]
    :c | :go | :java => []
  }
}

test "a dead range stops just before any hoisted declaration" {
  language = each(Language.csharp, Language.javascript, Language.rust)
  exit = if language is :rust { "if ON \{ return; }" } else { "if (ON) return;" }
  dead = if language is :javascript { "type = a.namespace;" } else { "a();" }
  expect dead_ranges(language, [exit, dead, each(hoisted_declarations(language))]) == "2"
}
