// Finds a file's flag tests, along with what `--follow` adds to them.
import ./bindings { Names }
import ./constants { Catalog, Constants }
import ./declarations { Declarations }
import ./flag_tests { FlagTest, Syntax, find_flag_tests }
import ./register { Register }
import ./tokens { Source }
import ./variables { find_settled_reads }

pub data Followed {
  aliases: Map<Text, Set<Text>> = Map(),  // the names of each tested flag's constants
  reads: Map<Int, Bool> = Map(),          // the value of each token that reads a variable
}

pub data Tests { in_code: List<FlagTest>, in_directives: List<FlagTest>, followed: Followed }

// `directives` is the code in the source's directives.
pub fn find_tests(
  file_name: Str,
  source: Source,
  directives: Source,
  syntax: Syntax,
  catalog: Catalog,
  register: Register,
) -> Tests {
  claim if not syntax.follows_names {
    succeeds
      and result.in_code == find_flag_tests(source, syntax)
      and result.in_directives == find_flag_tests(directives, syntax)
      and result.followed.aliases.is_empty()
      and result.followed.reads.is_empty()
  }

  if not syntax.follows_names {
    return Tests {
      in_code: find_flag_tests(source, syntax),
      in_directives: find_flag_tests(directives, syntax),
      followed: Followed {},
    }
  }

  names = Names(source)
  constants = Constants(source.language, Declarations.of(names, file_name), catalog)
  in_code = find_flag_tests(source, syntax, constants)
  var followed = Followed { reads: find_settled_reads(names, register, in_code) }
  for test in in_code {
    if test.flag is :one(flag) and not followed.aliases.has(flag) {
      followed.aliases[flag] = constants.aliases(source.language, flag)
    }
  }

  Tests { in_code, in_directives: find_flag_tests(directives, syntax, constants), followed }
}
