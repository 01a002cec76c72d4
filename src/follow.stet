// What `--follow` tells the analysis of a file, besides the tests that use constants.
import ./bindings { Names }
import ./constants { Constants }
import ./flag_tests { FlagTest }
import ./register { Register }
import ./variables { find_settled_reads }

pub data Followed {
  aliases: Map<Text, Set<Text>> = Map(),  // the names of each tested flag's constants
  reads: Map<Int, Bool> = Map(),          // the value of each token that reads a variable
}

pub fn Followed.of(
  names: Names,
  constants: Constants,
  register: Register,
  tests: [FlagTest],
) -> Followed {
  var followed = Followed { reads: find_settled_reads(names, register, tests) }
  for test in tests {
    if test.flag is :one(flag) and not followed.aliases.has(flag) {
      followed.aliases[flag] = constants.aliases(names.source.language, flag)
    }
  }

  followed
}
