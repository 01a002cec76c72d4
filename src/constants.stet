// Decides which flag a test's argument names, if it's a constant.
import ./declarations { Declarations }
import ./flag_tests { Naming }
import ./language { Language }
import ./tokens { Source, Span }

// A way to write a name, which is bare if there's no owner.
type Spelling { language: Language, owner: Text?, name: Text }

// What the declarations that match a spelling are.
type Matches { strings: Set<Text> = Set(), has_non_constant: Bool = false }

fn Matches.naming(self) -> Naming? {
  if @has_non_constant or @strings.is_empty() { return none }
  strings = @strings.keys().sorted()
  if strings.size == 1 { :one(strings[0]) } else { :unclear(strings) }
}

// The declarations of some files, under each spelling that matches them.
pub type Catalog {
  matches: Map<Spelling, Matches> = Map(),
  aliases: Map<(Language, Text), Set<Text>> = Map(),  // the names of each string's constants
}

pub fn Catalog.new() -> Catalog { Catalog {} }

fn Catalog.add_match(edit self, take spelling: Spelling, value: Text?) {
  edit matches = @matches.get_or_insert(spelling, Matches {})
  if value is some(string) { matches.strings.add(string) } else { matches.has_non_constant = true }
}

pub fn Catalog.add(edit self, language: Language, declarations: Declarations) {
  for member in declarations.members {
    spelling = Spelling { language, owner: member.owner, name: member.name }
    if member.is_bare {
      @add_match(Spelling { ..spelling, owner: none }, member.value)
    }

    if member.owner is not none { @add_match(spelling, member.value) }
    if member.value is some(string) {
      @aliases.get_or_insert((language, string), Set()).add(member.name)
    }
  }
}

// The constants that one file can use. `shared` has those of all the files, or of none.
pub type Constants { file: Declarations, own: Catalog, shared: read Catalog }

pub fn Constants.new(language: Language, take file: Declarations, shared: Catalog) -> Constants {
  var own = Catalog()
  own.add(language, file)
  Constants { file, own, shared }
}

// Says whether the file may mean something else by the words before the last.
fn Constants.hides_owner(self, first: Str, spelling: Spelling) -> Bool {
  owner = spelling.owner else return false
  [first, owner[..]].any(
    word => @file.locals.has(word) or @file.variables.has(word) or @file.macros.has(word)
  )
    or @file.macros.has(spelling.name)
    or first == "this"
    or (@file.owners.has(first) and not @own.matches.has(spelling))
}

// The argument is a word, or several with a `.` or a `::` between them.
pub fn Constants.follow(self, source: Source, argument: Span) -> Naming? {
  first = source.name(argument.start)
  spelling = Spelling {
    language: source.language,
    owner: if argument.end - argument.start > 1 { source.name(argument.end - 3) } else { none },
    name: source.name(argument.end - 1),
  }

  if @file.has_dynamic_scope or @file.locals.has(first) or @hides_owner(first, spelling) {
    return none
  }

  ignores_others = spelling.owner is none and @own.matches.has(spelling)
  if not ignores_others and @shared.matches.get(spelling) is some(matches) {
    return matches.naming()
  }

  if @own.matches.get(spelling) is some(matches) { matches.naming() } else { none }
}

// The names of all the constants that hold the flag's name, whether or not they'd be followed.
pub fn Constants.aliases(self, language: Language, flag: Str) -> Set<Text> {
  var aliases = Set<Text>()
  if @own.aliases.get((language, Text(flag))) is some(names) { aliases.add_all(names) }
  if @shared.aliases.get((language, Text(flag))) is some(names) { aliases.add_all(names) }
  aliases
}
