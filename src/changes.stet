// Finds the prefixed names that look like tests of a flag, but may change it, as `FLAG_a++` does.
import ./bindings { is_assigned, widened }
import ./flag_tests { FlagTest }
import ./outline { Outline }
import ./patterns { ends_value, find_pattern_names }
import ./references { with_ternaries }
import ./tokens { Source, Span }

// Tells `&a` from `b & a`. After parentheses that aren't a call's, it may follow a cast.
fn takes_address(source: Source, at: Int) -> Bool {
  if not source.reads(at, "&") { return false }
  value_end = if source.reads(at - 1, ")") { source.tokens[at - 1].partner - 1 } else { at - 1 }
  not ends_value(source, value_end)
}

fn may_be_changed(source: Source, outline: Outline, name: Span) -> Bool {
  // If only a part of its receiver was understood, what comes before that isn't known.
  if source.is_member_access(name.start - 1) { return true }

  place = with_ternaries(source, outline, widened(source, outline, name))
  before = place.start - 1
  is_assigned(source, place) or match source.language {
    // The last two are `in >> a` and `bool& b = a`.
    :c => takes_address(source, before)
      or source.reads(before, ">>")
      or (source.reads_any(before, ["=", "\{"]) and source.reads_any(before - 2, ["&", "&&"]))
    :csharp => takes_address(source, before) or source.is_keyword(before, ["out", "ref"])
    :go => takes_address(source, before)
    :java => false
    :javascript => source.is_keyword(before, ["delete"])
    :rust => source.reads(before, "mut")
  }
}

// Returns the last token of each such name.
pub fn find_changed_names(source: Source, tests: [FlagTest]) -> Set<Int> {
  var changed = Set<Int>()
  names = tests.filter(test => test.span.end == test.name_span.end)
  if names.is_empty() { return changed }

  outline = Outline(source)
  in_patterns = find_pattern_names(source, outline)
  for name in names {
    at = name.name_span.start
    if in_patterns.has(at) or may_be_changed(source, outline, name.span) { changed.add(at) }
  }

  changed
}
