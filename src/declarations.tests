import ./language { language_of }
import ./lexer { tokenize }

// An owner is in brackets if it can be left out.
fn members(file_name: Str, code: Str) -> Text {
  source = tokenize(code, language_of(file_name) else panic("the extension is known"))
  Declarations.of(Names(source), file_name).members
    .map(member => {
      owner = match member.owner {
        some(name) if member.is_bare => "[{name}.]"
        some(name) => "{name}."
        none => ""
      }

      "{owner}{member.name}{member.value.map(value => "={value}") else ""}"
    })
    .join(" ")
}

test "constants are told from other declarations" {
  (file_name, code, expected) = each(
    ("a.ts", `export const A: T = "a", B = "b" + c; let C = "c"; const { D } = e`, "A=a B C D"),
    ("a.ts", `namespace n.m { export const A = 'a' } enum E { B = "b", C }`, "[m.]A=a E E.B=b E.C"),
    (
      "a.ts",
      `const K = { a: "a", "b": "b", c, d: { e: "e" } } as const`,
      "K.d d.e K.c K.b=b K.a=a K",
    ),
    ("a.js", `const K = Object.freeze({ a: "a", ...b, c: "c" })`, "K.c=c K.a K"),
    ("a.js", `const K = { a: "a" }; let L = Object.freeze({ a: "a" })`, "K.a K L.a L"),
    ("a.ts", `const K = { a: "a" } as const; g(() => { (K as any).a = b })`, "K.a K"),
    ("a.ts", `const K = Object.freeze<T>({ a: "a" })`, "K.a=a K"),
    ("a.ts", `class K { static readonly A = "a" }`, "K [K.]A"),
    (
      "a.js",
      `import { A, B as C } from "a"; export { A as D }; function f(E) { const F = "f" }`,
      "D f",
    ),
    (
      "a.java",
      `class K { final static T A = "a", B = "b"; static T C = "c"; final T D = "d"; }`,
      "K [K.]A=a [K.]B=b [K.]C [K.]D",
    ),
    (
      "a.cs",
      `class K { const T A = @"a"; static readonly T B = "b"; const T C = $"{A}"; T D => "d"; }`,
      "K [K.]A=a [K.]B [K.]C [K.]D",
    ),
    (
      "a.go",
      "package p\nconst (\nA T = `a`\nB\n)\nconst C, D = \"c\", \"d\"\nvar E = \"e\"",
      "[p.]A=a [p.]T [p.]B [p.]C=c [p.]D=d [p.]E",
    ),
    (
      "k/mod.rs",
      `const A: T = r"a"; static B: T = "b"; mod m { pub const C: T = "c"; }`,
      "[k.]A=a [k.]B [m.]C=c",
    ),
    ("src/k.rs", `const A: T = b"a"; impl K { const B: T = "b"; }`, "[k.]A [K.]B=b"),
    (
      "a.h",
      "# define A \\\n L\"a\" // b\n#define B \"b\" \"c\"\n#define C() \"c\"\n#define D (\n#undef E",
      "A=a B C D E",
    ),
    (
      "a.h",
      `namespace n { namespace { constexpr char A[] = "a"; const char *B = "b"; } }`,
      "[n.]A=a [n.]B",
    ),
    ("a.h", "constexpr auto A = \"a\"\n#if B\n\"b\"\n#endif\n;", "A"),
  )
  expect members(file_name, code) == expected
}
