// Takes stock of a file before it's judged: the flag tests in each part, and what `--follow` adds.
import ./bindings { Names }
import ./constants { Catalog, Constants }
import ./declarations { Declarations }
import ./flag_tests { FlagTest, Syntax, find_flag_tests }
import ./follow { Followed }
import ./register { Register }
import ./tokens { Source }

// A file's own code, or the code in its directives, with the tests that are in it.
pub data Part { source: read Source, tests: List<FlagTest> }

// The file's own code is the first part. Only it has conditions to judge and variables to follow.
pub data Inventory { parts: List<Part>, followed: Followed }

fn list_parts(sources: [Source], syntax: Syntax, constants: read Constants?) -> List<Part> {
  from sources

  sources.map(source => Part { source, tests: find_flag_tests(source, syntax, constants) })
}

// `sources` is what `tokenize_parts` returned.
pub fn Inventory.of(
  file_name: Str,
  sources: [Source],
  syntax: Syntax,
  catalog: Catalog,
  register: Register,
) -> Inventory {
  claim if succeeds {
    result.parts.size == sources.size
      and every index, part in result.parts { identical(part.source, sources[index]) }
  }

  claim if not syntax.follows_names {
    succeeds
      and (every part in result.parts { part.tests == find_flag_tests(part.source, syntax) })
      and result.followed.aliases.is_empty()
      and result.followed.reads.is_empty()
  }

  if not syntax.follows_names {
    return Inventory { parts: list_parts(sources, syntax, none), followed: Followed {} }
  }

  names = Names(sources[0])
  constants = Constants(names.source.language, Declarations.of(names, file_name), catalog)
  parts = list_parts(sources, syntax, constants)
  Inventory { followed: Followed.of(names, constants, register, parts[0].tests), parts }
}
