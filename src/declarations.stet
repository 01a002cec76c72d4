// Lists what one file declares outside its functions, and the names that it keeps for other things.
import ./bindings { Names, changes_object, is_bare_word }
import ./destructuring { begins_import }
import ./directives { macro_at }
import ./initializers { Initializer, initializers }
import ./outline { Clause, last_word }
import ./tokens { Source, Span }

pub data Declaration {
  name: Text,
  owner: Text?,   // its class, enum, object, namespace, package or module
  is_bare: Bool,  // whether its name alone can match it
  value: Text?,   // its string, if it's a constant
}

pub data Declarations {
  members: List<Declaration> = [],
  locals: Set<Text> = Set(),  // parameters, renamed imports, and what functions declare or assign
  variables: Set<Text> = Set(),  // names outside functions whose members aren't known
  owners: Set<Text> = Set(),  // classes and objects whose members are all in this file
  macros: Set<Text> = Set(),
  has_dynamic_scope: Bool = false,
}

// JavaScript's `with` and `eval` can give any name another meaning.
pub fn makes_dynamic_scope(source: Source, at: Int) -> Bool {
  source.language is :javascript
    and source.reads(at + 1, "(")
    and source.is_keyword(at, ["eval", "with"])
}

fn file_owner(source: Source, file_name: Str) -> Text? {
  if source.language is :go and source.reads(0, "package") { return source.name(1) }
  if source.language is not :rust { return none }
  path = file_name.split('/').list()
  stem = path[path.size - 1].cut('.').0
  if stem == "mod" { try path.get(path.size - 2) } else { stem }
}

fn is_as_const(source: Source, at: Int) -> Bool {
  source.reads(at, "as") and source.reads(at + 1, "const")
}

fn whole_string(source: Source, value: Span) -> Text? {
  end = value.start + if is_as_const(source, value.start + 1) { 3 } else { 1 }
  if source.is_string(value.start) and end == value.end { source.name(value.start) } else { none }
}

fn declares_constants(source: Source, clause: Clause, head: Span) -> Bool {
  match source.language {
    :c => source.has_outer(head, ["constexpr"])
    :csharp => source.has_outer(head, ["const"])
    :go | :rust => source.reads(head.end - 1, "const")
    :java => source.has_outer(head, ["static"]) and source.has_outer(head, ["final"])
    :javascript => source.reads(head.end - 1, "const") or clause.lists_enum()
  }
}

type Object { brace: Int, is_frozen: Bool }

// Reads a JavaScript value that begins as `{…}` or `f({…})` does.
fn object_in(source: Source, value: Span) -> Object? {
  if source.language is not :javascript { return none }
  name_end = if source.kind(value.start) == :word {
    last_word(source, value.start) + 1
  } else {
    value.start
  }

  open = if source.reads(name_end, "<") {
    try source.find_outer(value, at => source.reads(at, "("))
  } else {
    name_end
  }

  brace = if source.reads(open, "(") { open + 1 } else { open }
  if not source.reads(brace, "\{") { return none }

  var end = source.after(brace), is_frozen = is_as_const(source, end)
  if is_frozen { end += 2 }
  if open < brace {
    is_frozen =
      source.reads(end, ")") and source.excerpt(Span { ..value, end: name_end }) == "Object.freeze"
    end += 1
  }

  Object { brace, is_frozen: is_frozen and (end == value.end or source.reads(end, "satisfies")) }
}

fn Declarations.add_properties(edit self, source: Source, owner: Str, object: Object) {
  var is_final = object.is_frozen
  for property in reverse source.split(source.inside(object.brace), ",") {
    if property.is_empty() { continue }
    key_end = source.find_outer(property, at => source.reads_any(at, [":", "("])) else property.end
    if source.reads(property.start, "...") or source.reads(key_end - 1, "]") {
      is_final = false  // This may replace any property before it.
      continue
    }

    (name, value) = (source.name(key_end - 1), Span { ..property, start: key_end + 1 })
    has_value = source.reads(key_end, ":")
    @members.push(Declaration {
      name,
      owner,
      is_bare: false,
      value: if has_value and is_final { whole_string(source, value) } else { none },
    })

    if has_value and object_in(source, value) is some(inner) {
      @add_properties(source, name, Object { ..inner, is_frozen: false })
    }
  }
}

// Leaves out the clause's parameters, and all that's declared inside its values and bodies.
fn declared_names(names: Names, clause: Clause) -> List<Int> {
  source = names.source
  var found = List<Int>(), at = clause.span.start, is_in_value = false
  while at < clause.span.end {
    if begins_import(source, at) and not source.reads(at, "export") { break }
    if source.reads_any(at, ["=", "=>", ","]) { is_in_value = not source.reads(at, ",") }
    may_destructure = source.language is :javascript
      and source.reads_any(at - 1, [",", "const", "export", "let", "var"])
    if not is_in_value and (may_destructure or source.kind(at) == :word) {
      for name_at in at..source.after(at) {
        if names.bindings.has(name_at) { found.push(name_at) }
      }
    }

    at = source.after(at)
  }

  found
}

type Reader {
  names: read Names,
  container_names: Set<Int>,
  changed_objects: Set<Text> = Set(),
  imported_words: Set<Text> = Set(),
  declared: Set<Int> = Set(),
  found: Declarations = Declarations {},
}

// Notes what the name means before a dot, given that it's no object with known properties.
fn Reader.note_qualifier(edit self, at: Int) {
  source = @names.source
  is_function = source.reads(at + 1, "(") or source.reads(at - 1, "fn")
  if source.language is :rust and source.reads_any(at - 1, ["enum", "struct"]) {
    @found.owners.add(source.name(at))
  } else if not (is_function
      or @container_names.has(at)
      or (source.reads_any(at - 1, ["class", "struct"]) and source.reads(at + 1, ";"))) {
    @found.variables.add(source.name(at))
  }
}

// Says whether some of this file's code can name the enum's members without their owner.
fn Reader.sees_inside_enum(self, list: Clause, owner: Text?) -> Bool {
  (@names.source.language is :java and list.span.end + 1 < list.case.end)
    or (@names.source.language is not :javascript
      and owner is some(name)
      and @imported_words.has(name))
}

fn Reader.read_members(edit self, clause: Clause, owner: Text?) {
  source = @names.source
  is_bare = not clause.lists_enum()
    or (source.language is :c
      and not source.has_outer(@names.outline.clause_at(clause.open).span, ["class", "struct"]))

  values: Map<Int, Initializer> = Map.of(initializers(source, clause), one => (one.name_at, one))
  for at in declared_names(@names, clause) {
    var member = Declaration { name: source.name(at), owner, is_bare, value: none }
    var object: Object? = none
    if values.get(at) is some(Initializer { head, value, .. }) {
      is_constant =
        declares_constants(source, clause, head) and not @changed_objects.has(member.name)
      if is_constant { member.value = whole_string(source, value) }
      object =
        object_in(source, value).map(it => Object { ..it, is_frozen: it.is_frozen and is_constant })
    }

    if object is some(properties) {
      @found.owners.add(member.name)
      @found.add_properties(source, member.name, properties)
    } else if is_bare {
      @note_qualifier(at)
    } else if @sees_inside_enum(clause, owner) {
      @found.locals.add(member.name)
    }

    @declared.add(at)
    @found.members.push(member)
  }
}

fn Reader.read_token(edit self, at: Int) {
  source = @names.source
  if makes_dynamic_scope(source, at) { @found.has_dynamic_scope = true }
  if is_bare_word(source, at) and changes_object(source, @names.outline, at) {
    @changed_objects.add(source.name(at))
  }

  if begins_import(source, at) {
    for word in at..@names.outline.clause_at(at).span.end { @imported_words.add(source.name(word)) }
  }

  if source.language is :c and macro_at(source, at) is some(macro) {
    @found.macros.add(macro.name)
    if @names.outline.clause_at(at).function is none {
      @found.members.push(Declaration {
        name: macro.name,
        owner: none,
        is_bare: true,
        value: macro.value,
      })
    } else {
      @found.locals.add(macro.name)
    }
  }
}

pub fn Declarations.of(names: Names, file_name: Str) -> Declarations {
  source = names.source
  var reader = Reader {
    names,
    container_names: Set.of(names.outline.clauses.filter_map(clause => clause.container?.name_at)),
  }

  for at in 0..source.tokens.size { reader.read_token(at) }

  // This has the owner for each bracket that's outside functions. Outer clauses come first.
  var owners = Map<Int, Text?>()
  owners[-1] = file_owner(source, file_name)
  for clause in names.outline.clauses {
    if not owners.has(clause.open) {
      outer = owners.get(names.outline.clause_at(clause.open).open) else continue
      if clause.container is some(container) {
        name = container.name_at.map(at => source.name(at))
        if container.kind is not :open and name is some(owner) { reader.found.owners.add(owner) }
        owners[clause.open] = if container.kind is :open { name else outer } else { name }
      } else if source.language is :go
          and source.reads_any(clause.open - 1, ["const", "type", "var"]) {
        owners[clause.open] = outer
      }
    }

    if owners.get(clause.open) is some(owner) { reader.read_members(clause, owner) }
  }

  for at in names.bindings {
    if not reader.declared.has(at) { reader.found.locals.add(source.name(at)) }
  }

  reader.found.variables.add_all(reader.changed_objects)
  take reader.found
}
