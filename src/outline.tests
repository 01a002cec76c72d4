import ./language { Language }
import ./lexer { tokenize }

fn marked_clause(source: Source) -> Clause {
  at = source.tokens.find_where(token => source.bytes[token.start..token.end] == "X".bytes)
  Outline(source).clause_at(at else panic("the code has an X"))
}

// Says where the word X stands.
fn place(language: Language, code: Str) -> Text {
  source = tokenize(code, language)
  clause = marked_clause(source)
  container = clause.container
    else return if clause.function is none { "block" } else { "function" }
  "{container.kind.name} {source.text(container.name_at else -1).utf8_lossy()}".trim()
}

test "a member knows what it's a member of" {
  (language, code, expected) = each(
    (Language.c, `template <class T> struct API(a) A final : B<T> { X }`, "closed A"),
    (Language.c, `template <template <class> class T> class A { X }`, "closed A"),
    (Language.c, `namespace a::b { X }`, "open b"),
    (Language.c, `extern "C" { X }`, "open"),
    (Language.c, `enum class A : int { X }`, "enumeration A"),
    (Language.c, `void f() { struct { X } s; }`, "closed"),
    (Language.csharp, `record struct A(int a) : B(a) { X }`, "closed A"),
    (Language.csharp, `partial class A<T> where T : class { X }`, "open A"),
    (Language.java, `class A { void f() { g(new B<C>() { X }); } }`, "closed"),
    (Language.java, `@interface A { X }`, "closed A"),
    (Language.java, `enum A { B {}, C(1) { X }; }`, "closed"),
    (Language.java, `@B(C.class) record A(int a) { X }`, "closed A"),
    (Language.javascript, "class A\nextends B\n\{ X }", "closed A"),
    (Language.javascript, `export const enum A { X }`, "enumeration A"),
    (Language.rust, `impl<T> B for a::A<T> where T: C { X }`, "open A"),
    (Language.rust, `fn f() {} pub mod a { X }`, "closed a"),
  )
  expect place(language, code) == expected
}

test "a function isn't taken for a container" {
  (language, code) = each(
    (Language.c, `struct a *f(void) { X }`),
    (Language.c, `template <class T> void f() { X }`),
    (Language.c, `struct A { A() : a{1} { X } };`),
    (Language.csharp, `class A { void F<T, U>() where T : class where U : struct { X } }`),
    (Language.csharp, `class A { int B { get { X } } }`),
    (Language.go, `func f() struct{} { X }`),
    (Language.java, `enum A { B; void f() { if (a) { X } } }`),
    (Language.javascript, `module.exports = () => { X }`),
    (Language.rust, `fn f() -> impl A { X }`),
  )
  expect place(language, code) == "function"
}

test "a block outside functions is neither" {
  expect place(:javascript, each(`{ X }`, `if (a) { X }`, `try {} catch (e) { X }`)) == "block"
}

test "a clause is a whole declaration" {
  (language, code, expected) = each(
    (Language.java, "void f() \{} static\nfinal T\nX = \{}, b; c", "static final T X = \{}, b"),
    (Language.javascript, "a = \{} as const\nconst\nX = 1\n+ 2\nb()", "const X = 1 + 2"),
    (Language.go, "case a, b: X := 1\n*p = 2", "X := 1"),
    (Language.c, "public: int X\n#if A\n= 1;", "int X"),
  )
  source = tokenize(code, language)
  expect source.excerpt(marked_clause(source).span) == expected
}
