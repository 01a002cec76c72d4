// Finds a file's flag tests, along with what `--follow` adds to them.
import ./bindings { Names }
import ./constants { Catalog, Constants }
import ./declarations { Declarations }
import ./flag_tests { FlagTest, Syntax, find_flag_tests }
import ./register { Register }
import ./tokens { Source }
import ./variables { find_settled_reads }

pub data Followed {
  aliases: Map<Text, Set<Text>> = Map(),  // the names of each tested flag's constants
  reads: Map<Int, Bool> = Map(),          // the value of each token that reads a variable
}

pub fn find_tests(
  file_name: Str,
  source: Source,
  syntax: Syntax,
  catalog: Catalog,
  register: Register,
) -> (List<FlagTest>, Followed) {
  claim if not syntax.follows_names {
    succeeds
      and result.0 == find_flag_tests(source, syntax)
      and result.1.aliases.is_empty()
      and result.1.reads.is_empty()
  }

  if not syntax.follows_names { return (find_flag_tests(source, syntax), Followed {}) }
  names = Names(source)
  constants = Constants(source.language, Declarations.of(names, file_name), catalog)
  tests = find_flag_tests(source, syntax, constants)
  var followed = Followed { reads: find_settled_reads(names, register, tests) }
  for test in tests {
    if test.flag is :one(flag) and not followed.aliases.has(flag) {
      followed.aliases[flag] = constants.aliases(source.language, flag)
    }
  }

  (tests, followed)
}
