// Finds the prefixed names that look like tests of a flag, but may change it, as `FLAG_a++` does.
// lending.stet says why this counts less than references.stet does.
import ./bindings { Targets, is_assigned, widened }
import ./flag_tests { FlagTest }
import ./lending { lends_for_writing, with_ternaries }
import ./outline { Outline }
import ./tokens { Source, Span }

fn may_be_changed(source: Source, outline: Outline, name: Span) -> Bool {
  // If only a part of its receiver was understood, what comes before that isn't known.
  if source.is_member_access(name.start - 1) { return true }

  place = with_ternaries(source, outline, widened(source, outline, name))
  before = place.start - 1
  is_assigned(source, place) or lends_for_writing(source, place) or match source.language {
    // as in `bool& b = a`
    :c => source.reads_any(before, ["=", "\{"]) and source.reads_any(before - 2, ["&", "&&"])
    :javascript => source.is_keyword(before, ["delete"])
    :csharp | :go | :java | :rust => false
  }
}

// Returns the last token of each such name.
pub fn find_changed_names(source: Source, tests: [FlagTest]) -> Set<Int> {
  var changed = Set<Int>()
  names = tests.filter(test => test.form is :prefixed_name)
  if names.is_empty() { return changed }

  Targets { outline, destructured } = Targets(source)
  for name in names {
    at = name.name_span.start
    if destructured.has(at) or may_be_changed(source, outline, name.span) { changed.add(at) }
  }

  changed
}
