import ./language { Language }
import ./lexer { tokenize }
import ./outline { Outline }

test "each name is paired with its whole value" {
  (language, code, expected) = each(
    (Language.c, `constexpr char a[2] = "x" "y", b;`, `constexpr char|a|"x" "y"`),
    (Language.c, `std::string_view a{"x"}; T b{"y"};`, `std::string_view|a|"x"`),
    (Language.java, `Map<T, U> a, b = f(1, 2);`, `Map<T, U>|b|f(1, 2)`),
    (Language.javascript, "const a: T<U, V> = 1,\nb = 2\n+ 3", `const|a|1; const|b|2 + 3`),
    (Language.rust, `pub const A: &'static str = "x";`, `pub const|A|"x"`),
    (Language.go, "const (\na, b T = 1, 2\nc\n)", `const|a|1; const|b|2`),
    (Language.go, "a, b := f()\nif c := 1; c \{}", `:=|c|1`),
  )
  source = tokenize(code, language)
  found = Outline(source).clauses.flat_map(clause => initializers(source, clause)).map(one => {
    "{source.excerpt(one.head)}|{source.text(one.name_at).utf8_lossy()}|{source.excerpt(one.value)}"
  })

  expect found.join("; ") == expected
}
