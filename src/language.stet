// The languages that can be checked. c includes C++, and javascript includes TypeScript.
pub table Language | extensions: Str                 | has_parenthesized_conditions: Bool | needs_semicolons: Bool {
  c                | "c h cc cpp cxx hh hpp hxx"     | true                               | true
  csharp           | "cs"                            | true                               | true
  go               | "go"                            | false                              | false
  java             | "java"                          | true                               | true
  javascript       | "js jsx mjs cjs ts tsx mts cts" | true                               | false
  rust             | "rs"                            | false                              | true
}

pub fn language_of(file_name: Str) -> Language? {
  (_, some(extension)) = file_name.cut_last('.') else return none
  for language in Language.all {
    if language.extensions.words().has(extension) { return language }
  }

  none
}

expect language_of("src/app.test.tsx") == :javascript
expect language_of(each("go", "notes.txt", "a.c/README", "a.")) is none
