import ./language { Language }
import ./lexer { tokenize }
import ./name_samples { binding_samples, reading_samples }

fn binds(language: Language, code: Str) -> Bool {
  source = tokenize(code, language)
  Names(source).bindings.any(at => source.reads(at, "X"))
}

test "each way to declare a name or assign to it is found" {
  language = each(Language.all)
  expect binding_samples(language).filter(code => not binds(language, "f() \{\n{code}\n}")) == []
}

test "reading a name isn't taken for declaring it" {
  language = each(Language.all)
  expect reading_samples(language).filter(code => binds(language, "f() \{\n{code}\n}")) == []
}

test "a type that's used isn't declared" {
  expect not binds(
    :javascript,
    each(
      `const a: X = X.A`,
      `let a: null | X = null`,
      `function f(a: X, b: Map<T, X>, c: X = X.A, d: { a: X }): X {}`,
      `const f = (): X => a`,
      `class A { a: X = b }`,
      `type X = typeof X`,
      `import { X } from "a"`,
      `import X from "a"`,
      `const a = new Map<T, X>()`,
    ),
  )
  expect not binds(
    :java,
    `import a.X; class A extends X { @B X a; void f(final X b) {} static X g() { new X(); } }`,
  )
  expect not binds(
    :c,
    `using namespace X; namespace X {} static const X a; void f(const X& b, X c);`,
  )
  expect not binds(
    :rust,
    `mod X; use a::{b, X}; impl T for X {} fn f(a: &X) { let b: X = c as X; }`,
  )
}

test "an alias or a type parameter is declared" {
  (language, code) = each(
    (Language.c, `namespace X = a;`),
    (Language.c, `typedef A X;`),
    (Language.c, `template <class X> void f();`),
    (Language.csharp, `using X = A.B;`),
    (Language.go, "import (\n\"a\"\nX \"b\"\n)"),
    (Language.go, `func (X *T) f() {}`),
    (Language.javascript, `import { a as X } from "a"`),
    (Language.javascript, `import * as X from "a"`),
    (Language.rust, `fn f<A, X: T>() {}`),
  )
  expect binds(language, code)
}

test "a name may be another language's keyword" {
  source = tokenize("func(in, of T) \{}", :go)
  expect Names(source).bindings.has_all(Set.of([2, 4]))
}

expect binds(:java, each(`enum E { @A X }`, `enum E { B, @A(1) X }`))
