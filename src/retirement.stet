// Lists the settled flags, each with the places that have to be cleaned up before it can go.
//
// Names are also searched for as plain text. That finds a flag that's kept in a constant or passed
// to an unknown function, which would otherwise look unused and safe to delete.
import extra/multi_search { Searcher }
import ./flag_tests { FlagTest }
import ./register { Flag, Register }
import ./tokens { Source, ends_line }

type Place { file_name: Text, line: Int }

// Where the code tests one flag, and where it has the flag's name.
type Places { tested: Set<Place> = Set(), named: Set<Place> = Set() }

pub type Retirements { names: List<Text>, searcher: Searcher, places: Map<Text, Places> }

pub fn Retirements.new(register: Register) -> Retirements {
  names = register.settled_names()
  searcher = multi_search.compile(names.map(name => name.bytes), :overlapping, false)
    else panic("names aren't empty, and their tables fit in memory")

  Retirements { searcher, places: Map.of(names, name => (name, Places {})), names }
}

fn continues_name(byte: u8?) -> Bool { byte is some('a'..='z' | 'A'..='Z' | '0'..='9' | '_' | '-') }

// This needs no tokens, so it also covers a file that can't be parsed.
pub fn Retirements.note_names(edit self, file_name: Str, bytes: [u8], prefixes: [Text]) {
  var found = List<multi_search.Match>()
  @searcher.each_match(bytes, hit => {
    begins_name = not continues_name(bytes.get(hit.start - 1))
      or prefixes.any(prefix => bytes[..hit.start].ends_with(prefix))

    if begins_name and not continues_name(bytes.get(hit.end)) { found.push(hit) }
  })

  found.sort_by_int(hit => hit.start)
  var line = 1, counted = 0
  for hit in found {
    for at in counted..hit.start {
      if ends_line(bytes, at) { line += 1 }
    }

    counted = hit.start
    @places[@names[hit.index]].named.add(Place { file_name, line })
  }
}

// A test of a flag. `position` is the byte at which it names the flag.
pub type Use { flag: Text, line: Int, position: Int }

pub fn uses_in(source: Source, tests: [FlagTest]) -> List<Use> {
  tests.filter_map(test => {
    :one(flag) = test.flag else return none
    line = source.tokens[test.span.start].line
    Use { flag, line, position: source.tokens[test.name_span.start].start }
  })
}

pub fn Retirements.note_tests(edit self, file_name: Str, take tests: List<Use>) {
  tests.sort_by_int(test => test.position)
  for test in tests {
    edit places = @places.get(test.flag) else continue
    places.tested.add(Place { file_name, line: test.line })
  }
}

// Returns the lines of an entry after its first. `is_complete` says whether every file was checked.
fn Places.describe(self, is_complete: Bool) -> Text {
  var text = ""
  for place in @tested { text += "\ntested at {place.file_name}:{place.line}" }
  for place in @named {
    if not @tested.has(place) { text += "\nnamed at {place.file_name}:{place.line}" }
  }

  if not is_complete {
    text += "\nit may also be used in what couldn't be checked"
  } else if @tested.is_empty() and @named.is_empty() {
    text += "\nnot used in the files that were checked"
  }

  text
}

// Says whether the entry offers this flag for retirement, and is right about its states.
spec fn retires(entry: Str, register_name: Str, name: Str, flag: Flag) -> Bool {
  (entry.starts_with("{register_name}:{flag.line}: retire: \"{name}\" is on everywhere")
      and every state in flag.states { state == :on })
    or (entry.starts_with("{register_name}:{flag.line}: retire: \"{name}\" is off everywhere")
      and every state in flag.states { state == :off })
}

// Says whether the entries retire all the settled flags, and no others, and so no permanent one.
pub spec fn retire_just_the_settled(
  entries: [Text],
  register: Register,
  register_name: Str,
) -> Bool {
  (every entry in entries {
    any name, flag in register.flags {
      retires(entry, register_name, name, flag) and not flag.is_permanent
    }
  })
    and every name, flag in register.flags {
      if flag.settled_value() is not none {
        any entry in entries { retires(entry, register_name, name, flag) }
      }
    }
}

pub fn Retirements.report(
  self,
  register: Register,
  register_name: Str,
  is_complete: Bool,
) -> List<Text> {
  claim retire_just_the_settled(result, register, register_name)

  register.settled_names().map(name => {
    flag = register.flags[name]
    state = if flag.settled_value() == true { "on" } else { "off" }
    "{register_name}:{flag.line}: retire: \"{name}\" is {state} everywhere{@places[name].describe(is_complete)}"
  })
}
