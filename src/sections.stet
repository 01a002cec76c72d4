// Divides a file into the branches of its `#if`s. Their conditions aren't evaluated, so every
// branch is checked.
import ./tokens { Source }

// Names each branch of an `#if` by the index of the directive that begins it.
pub fn mark_sections(edit source: Source) {
  var sections = List<Int>()
  for at in 0..source.tokens.size {
    role = source.tokens[at].role
    if role is some(:alternative | :closing) { _ = sections.pop() }
    if role is some(:opening | :opening_if_zero | :alternative) { sections.push(at) }
    if sections.last() is some(section) { source.tokens[at].section = section }
  }
}

// The brackets that the branches of an open `#if` leave unpaired. The first branch of an `#if 0` is
// disabled.
type Conditional { is_disabled: Bool, earlier: List<Int> = [], current: List<Int> = [] }

fn Conditional.add(edit self, source: Source, bracket: Int) {
  if source.kind(bracket) == :close
      and @current.last() is some(last)
      and source.kind(last) == :open {
    _ = @current.pop()
  } else {
    @current.push(bracket)
  }
}

fn Conditional.end_branch(edit self, edit source: Source) {
  is_repeat = @current.map(at => source.text(at)) == @earlier.map(at => source.text(at))
  for at in replace(edit @current, []) {
    if is_repeat or @is_disabled {
      source.tokens[at].kind = :directive
      source.tokens[at].end = source.tokens[at].start
    } else {
      @earlier.push(at)
    }
  }

  @is_disabled = false
}

// Two branches may each open the same block, or close it. The later one's brackets then become
// empty directives, across which nothing is concluded. So do the stray brackets in an `#if 0`.
pub fn hide_repeated_brackets(edit source: Source) {
  var open = List<Conditional>()
  for at in 0..source.tokens.size {
    role = source.tokens[at].role
    if role is some(:opening | :opening_if_zero) {
      open.push(Conditional { is_disabled: role == :opening_if_zero })
    }

    edit innermost = open.last() else continue
    if source.tokens[at].kind is :open | :close { innermost.add(source, at) }
    if role is some(:alternative | :closing) { innermost.end_branch(edit source) }
    if role == :closing {
      finished = open.remove(open.size - 1)
      if edit open.last() is some(outer) {
        for bracket in finished.earlier { outer.add(source, bracket) }
      }
    }
  }
}
