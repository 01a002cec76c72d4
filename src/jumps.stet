// Finds ways to reach code other than from the statement before it.
import ./statements { Statement }
import ./tokens { Source, Span }

pub fn is_named_label(source: Source, at: Int) -> Bool {
  source.kind(at) == :word
    and source.reads(at + 1, ":")
    and not source.reads(at, "default")
    and (source.reads_any(at - 1, [";", "\{", "}", ")", "]", ":", "else", "do"])
      or source.kind(at - 1) == :directive
      or source.starts_line(at))
}

// Only C and C++ can jump into a block, by a `goto` or by a `case` of a switch around it.
pub fn can_be_jumped_into(source: Source, span: Span) -> Bool {
  if source.language is not :c { return false }
  var own_switch_end = span.start
  for at in span.start..span.end {
    if is_named_label(source, at) { return true }
    if at < own_switch_end { continue }
    if source.reads(at, "case") or (source.reads(at, "default") and source.reads(at + 1, ":")) {
      return true
    }

    if source.reads(at, "switch") and source.reads(at + 1, "(") {
      body = source.after(at + 1)
      if source.reads(body, "\{") { own_switch_end = source.after(body) }
    }
  }

  false
}

fn is_csharp_local_function(source: Source, span: Span) -> Bool {
  body = source.find_outer(span, at => {
    source.reads(at - 1, ")") and source.reads_any(at, ["\{", "=>", "where"])
  })

  body is not none and not source.reads_any(span.start, [
    "if", "while", "for", "foreach", "switch", "try", "using", "lock",
  ])
}

// Most of these words can also be names, but then no name follows them.
fn declares_typescript_type(source: Source, span: Span) -> Bool {
  keyword = source.find_outer(span, at => {
    source.is_keyword(at, ["declare", "enum", "interface", "namespace", "type"])
      and at + 1 < span.end
      and source.kind(at + 1) == :word
  })

  keyword is not none
}

// An item may also be declared inside a macro, as in `thread_local! { static … }`.
fn is_rust_item(source: Source, span: Span) -> Bool {
  declaration = source.find_outer(span, at => {
    is_macro_body = source.kind(at) == :open and source.reads(at - 1, "!")
    source.has_outer(
      if is_macro_body { source.inside(at) } else { Span { start: at, end: at + 1 } },
      [
        "#", "const", "enum", "extern", "fn", "impl", "mod", "static", "struct", "trait", "type",
        "union", "use",
      ],
    )
  })

  declaration is not none
}

// Says whether the statement declares something that earlier statements can use.
fn is_hoisted(source: Source, span: Span) -> Bool {
  match source.language {
    :javascript => source.has_outer(span, ["function", "import", "export"])
      or declares_typescript_type(source, span)
    :rust => is_rust_item(source, span)
    :csharp => is_csharp_local_function(source, span) or source.has_outer(span, [
      "class", "delegate", "enum", "extern", "interface", "namespace", "record", "struct",
    ])
    :c | :go | :java => false
  }
}

// After a directive, the exit may not have been compiled at all.
pub fn is_reachable_after_exit(source: Source, statement: Statement) -> Bool {
  statement.form is :label | :directive
    or can_be_jumped_into(source, statement.span)
    or is_hoisted(source, statement.span)
}
