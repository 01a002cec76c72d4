fn split(language: Language, code: Str) -> Text {
  source = tokenize(code, language)
  source.tokens.map(token => source.bytes[token.start..token.end].utf8_lossy()).join(" · ")
}

fn is_one_token(language: Language, code: Str) -> Bool {
  split(language, "({code})") == "( · {code} · )"
}

test "words, numbers and symbols are split" {
  expect split(:java, "if(a&&!é||b>>=1.5)") == "if · ( · a · && · ! · é · || · b · >>= · 1.5 · )"
  expect split(:rust, "0..n") == "0 · .. · n"
  expect split(:javascript, "\u{feff}#!/bin/node (\nif\u{a0}x") == "if · x"
}

test "comments are dropped" {
  expect split(each(Language.all), "a // }\nb /* \" \n */ c") == "a · b · c"
  expect split(:rust, "a /* /* } */ } */ b") == "a · b"
  expect split(:java, "a /* /* */ b") == "a · b"
  expect split(:c, "a // one \\\n two\nb") == "a · b"
}

test "each language's literals hide what's inside them" {
  expect is_one_token(each(Language.all), each(`"}\"//"`, `'}'`, `'\''`, `'"'`, `""`))
  expect is_one_token(:c, each(`R"x(})")x"`, "1'000"))
  expect is_one_token(:csharp, each(`@"\"`, `@"""}"`, `$"{{"`, `""""a"""}""""`, `$$"""{a}"""`))
  expect is_one_token(:go, "`\\\n}`")
  expect is_one_token(:java, "\"\"\"\n\"}\n\"\"\"")
  expect is_one_token(:javascript, each("`a}\n)`", `/[/)]\/"/`))
  expect is_one_token(:rust, each(`r#"a"}"#`, `r"\"`, "\"a\n}\"", "'é'"))
}

test "the code in a literal is split, and the text around it brackets it" {
  (language, pieces) = each(
    (Language.csharp, `$"{{{ · f · ( · "}" · ) · }"`),
    (Language.csharp, `$"{ · n · :#,##0 · } { · d · :dd//MM 'yy · }"`),
    (Language.javascript, "`a$\{ · f · ( · `}` · , · \{ · } · ) · }\n)`"),
  )
  code = pieces.replace(" · ", "")
  expect split(language, code) == pieces
  source = tokenize(code, language)
  expect source.after(0) == source.tokens.size
}

test "a slash or a quote doesn't always begin a literal" {
  expect split(:javascript, "a / (b++ / c)") == "a · / · ( · b · ++ · / · c · )"
  expect split(:javascript, "return /(/") == "return · /(/"
  expect is_one_token(:javascript, "<p>It's (<A b='a'/>)</p>")
  expect split(:javascript, "<T>a < b.if(c) / d / e")
    .starts_with("< · T · > · a · < · b · . · if · ( · c · ) · / · d")
  expect split(:rust, "<'a>(&'a T)") == "< · ' · a · > · ( · & · ' · a · T · )"
}

test "a directive is one token, and divides the file into sections" {
  expect split(:c, "#define A \"/*\" \\\n \{\nb") == "#define A \"/*\" \\\n \{ · b"
  source = tokenize("a\n#if X\nb\n# else\nc\n#endif\nd", :c)
  expect [0, 2, 4, 6].map(at => source.tokens[at].section) == [-1, 1, 3, -1]
}

test "lines are counted with any ending" {
  source = tokenize("a\r\nb\rc\n`\n`d", :go)
  expect source.tokens.map(token => token.line) == [1, 2, 3, 4, 5]
}

test "what isn't closed is refused, with its line" {
  code = each("\{", "}", "(]", "/* a", "\"a\nb\"", "R\"(a")
  expect tokenize("x\n{code}\n", :c) fails InvalidSource { line: 2, .. }
  expect tokenize("x\n`$\{a", :javascript) fails InvalidSource { line: 2, .. }
  expect tokenize("x\n@\"a", :csharp) fails InvalidSource { line: 2, .. }
  expect tokenize("x\n\"\"\"a", :java) fails InvalidSource { line: 2, .. }
  expect tokenize([0xff, 0xfe, 'a', 0], :c) fails InvalidSource { line: 1, .. }
}

test "any bytes are split or refused" (language: Language, picks: List<u8>) {
  alphabet = "\"'`\\/*\{}()[]$@#Rr1 \n\r<>:.é".bytes
  bytes = picks.map(pick => alphabet[Int(pick) % alphabet.size])
  source = tokenize(bytes, language) catch e {
    expect e is InvalidSource(_) or bytes.count(byte => byte == '{') >= 1000
    return
  }

  expect source.tokens.all(token => token.start < token.end <= bytes.size)
}

test "elements that nest over 1,000 deep are refused" {
  expect tokenize("<r$\{".repeat(1001), :javascript) fails TooDeep { .. }
}
