// Lists the settled flags, each with the places that have to be cleaned up before it can go.
//
// Names are also searched for as plain text. That finds a flag that's kept in a constant or passed
// to an unknown function, which would otherwise look unused and safe to delete.
import extra/multi_search { Searcher }
import ./flag_tests { FlagTest }
import ./register { Register }
import ./tokens { Source, ends_line }

type Place { file_name: Text, line: Int }

type Uses { tested: Set<Place> = Set(), named: Set<Place> = Set() }

pub type Retirements { names: List<Text>, searcher: Searcher, uses: Map<Text, Uses> }

pub fn Retirements.new(register: Register) -> Retirements {
  names = register.settled_names()
  searcher = multi_search.compile(names.map(name => name.bytes), :overlapping, false)
    else panic("names aren't empty, and their tables fit in memory")

  Retirements { searcher, uses: Map.of(names, name => (name, Uses {})), names }
}

fn continues_name(byte: u8?) -> Bool { byte is some('a'..='z' | 'A'..='Z' | '0'..='9' | '_' | '-') }

// This needs no tokens, so it also covers a file that can't be parsed.
pub fn Retirements.note_names(edit self, file_name: Str, bytes: [u8], prefixes: [Text]) {
  var found = List<multi_search.Match>()
  @searcher.each_match(bytes, hit => {
    begins_name = not continues_name(bytes.get(hit.start - 1))
      or prefixes.any(prefix => bytes[..hit.start].ends_with(prefix))

    if begins_name and not continues_name(bytes.get(hit.end)) { found.push(hit) }
  })

  found.sort_by_int(hit => hit.start)
  var line = 1, counted = 0
  for hit in found {
    for at in counted..hit.start {
      if ends_line(bytes, at) { line += 1 }
    }

    counted = hit.start
    @uses[@names[hit.index]].named.add(Place { file_name, line })
  }
}

pub fn Retirements.note_tests(edit self, file_name: Str, source: Source, tests: [FlagTest]) {
  for test in tests {
    edit uses = @uses.get(test.name) else continue
    uses.tested.add(Place { file_name, line: source.tokens[test.span.start].line })
  }
}

// Returns an entry for each settled flag. `is_complete` says whether every file could be checked.
pub fn Retirements.report(
  self,
  register: Register,
  register_name: Str,
  is_complete: Bool,
) -> List<Text> {
  var entries = List<Text>()
  for name, uses in @uses {
    state = if register.settled_value(name) == true { "on" } else { "off" }
    var entry =
      "{register_name}:{register.flags[name].line}: retire: \"{name}\" is {state} everywhere"
    for place in uses.tested { entry += "\ntested at {place.file_name}:{place.line}" }
    for place in uses.named {
      if not uses.tested.has(place) { entry += "\nnamed at {place.file_name}:{place.line}" }
    }

    if not is_complete {
      entry += "\nit may also be used in what couldn't be checked"
    } else if uses.tested.is_empty() and uses.named.is_empty() {
      entry += "\nnot used in the files that were checked"
    }

    entries.push(entry)
  }

  entries
}
