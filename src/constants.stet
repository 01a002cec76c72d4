// Decides which flag a test's argument names, if it's a constant.
import ./declarations { Declaration, Declarations }
import ./flag_tests { Naming }
import ./language { Language }
import ./tokens { Source, Span }

// A way to write a name, which is bare if there's no owner.
type Spelling { language: Language, owner: Text?, name: Text }

// What the declarations that match a spelling are.
type Matches { strings: Set<Text> = Set(), has_non_constant: Bool = false }

fn Matches.naming(self) -> Naming? {
  claim (result is none) == (@has_non_constant or @strings.is_empty())
  claim if result is some(:one(flag)) {
    every string: Text { @strings.has(string) == (string == flag) }
  }

  claim if result is some(:unclear(flags)) {
    flags.size == @strings.size
      and flags.size > 1
      and flags.is_sorted()
      and every string: Text { flags.has(string) == @strings.has(string) }
  }

  if @has_non_constant or @strings.is_empty() { return none }
  strings = @strings.keys().sorted()
  if strings.size == 1 { :one(strings[0]) } else { :unclear(strings) }
}

// The declarations of some files, under each spelling that matches them.
pub type Catalog {
  matches: Map<Spelling, Matches> = Map(),
  aliases: Map<(Language, Text), Set<Text>> = Map(),  // the names of each string's constants
}

pub fn Catalog.new() -> Catalog { Catalog {} }

// Says whether the spelling matches a constant with this value, or for none, another declaration.
spec fn Catalog.lists(self, spelling: Spelling, value: Text?) -> Bool {
  @matches.get(spelling) is some(matches)
    and if value is some(string) { matches.strings.has(string) } else { matches.has_non_constant }
}

spec fn is_match(spelling: Spelling, language: Language, member: Declaration) -> Bool {
  spelling.language == language
    and spelling.name == member.name
    and if spelling.owner is none { member.is_bare } else { spelling.owner == member.owner }
}

fn Catalog.add_match(edit self, spelling: Spelling, value: Text?) {
  claim every other: Spelling, meaning: Text? {
    @lists(other, meaning)
      == ((old self).lists(other, meaning) or (other == spelling and meaning == value))
  }

  edit matches = @matches.get_or_insert(spelling, Matches {})
  if value is some(string) { matches.strings.add(string) } else { matches.has_non_constant = true }
}

pub fn Catalog.add(edit self, language: Language, declarations: Declarations) {
  // It gains this file's matches and loses none, so the order of the files can't matter.
  claim every spelling: Spelling, value: Text? {
    @lists(spelling, value)
      == ((old self).lists(spelling, value) or any member in declarations.members {
        is_match(spelling, language, member) and member.value == value
      })
  }

  for member in declarations.members {
    spelling = Spelling { language, owner: member.owner, name: member.name }
    if member.is_bare {
      @add_match(Spelling { ..spelling, owner: none }, member.value)
    }

    if member.owner is not none { @add_match(spelling, member.value) }
    if member.value is some(string) {
      @aliases.get_or_insert((language, string), Set()).add(member.name)
    }
  }
}

// The constants that one file can use. `shared` has those of all the files, or of none.
pub type Constants { file: Declarations, own: Catalog, shared: read Catalog }

pub fn Constants.new(language: Language, take file: Declarations, shared: Catalog) -> Constants {
  var own = Catalog()
  own.add(language, file)
  Constants { file, own, shared }
}

// Says whether the file may mean something else by the words before the last.
fn Constants.hides_owner(self, first: Str, spelling: Spelling) -> Bool {
  owner = spelling.owner else return false
  [first, owner[..]].any(
    word => @file.locals.has(word) or @file.variables.has(word) or @file.macros.has(word)
  )
    or @file.macros.has(spelling.name)
    or first == "this"
    or (@file.owners.has(first) and not @own.matches.has(spelling))
}

// The argument is a word, or several with a `.` or a `::` between them.
fn spelling_of(source: Source, argument: Span) -> Spelling {
  Spelling {
    language: source.language,
    owner: if argument.end - argument.start > 1 { source.name(argument.end - 3) } else { none },
    name: source.name(argument.end - 1),
  }
}

pub fn Constants.follow(self, source: Source, argument: Span) -> Naming? {
  claim if @file.locals.has(source.name(argument.start)) { result is none }

  // A name is never taken for a flag while a declaration that counts says otherwise.
  claim if result is some(:one(flag)) {
    written = spelling_of(source, argument)
    if written.owner is none and @own.matches.has(written) {
      every value: Text? { @own.lists(written, value) == (value == flag) }
    } else {
      (@own.lists(written, flag) or @shared.lists(written, flag)) and every value: Text? {
        if @shared.lists(written, value) { value == flag }
      }
    }
  }

  first = source.name(argument.start)
  spelling = spelling_of(source, argument)

  if @file.has_dynamic_scope or @file.locals.has(first) or @hides_owner(first, spelling) {
    return none
  }

  ignores_others = spelling.owner is none and @own.matches.has(spelling)
  if not ignores_others and @shared.matches.get(spelling) is some(matches) {
    return matches.naming()
  }

  if @own.matches.get(spelling) is some(matches) { matches.naming() } else { none }
}

// The names of all the constants that hold the flag's name, whether or not they'd be followed.
pub fn Constants.aliases(self, language: Language, flag: Str) -> Set<Text> {
  var aliases = Set<Text>()
  if @own.aliases.get((language, Text(flag))) is some(names) { aliases.add_all(names) }
  if @shared.aliases.get((language, Text(flag))) is some(names) { aliases.add_all(names) }
  aliases
}
