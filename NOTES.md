# Notes

## Open questions about the spec
SPEC.md is a brief, so these are decisions that the owner may want to change.

- **What does the register look like?** A CSV file with a row for each flag and a column for each environment.
- **What does a test of a flag look like?** A call such as `isEnabled("name")`. Options name a team's own calls and prefixes.
- **Which languages are "brace-delimited"?** C, C++, C#, Go, Java, JavaScript, TypeScript and Rust.
- **How long does what a block implies stay true?** Code inside a block can change what its condition tested, so a fact is dropped as soon as something may have changed it. Missing dead code is better than calling live code dead.
- **When is a flag ready for retirement?** When it's settled. A flag that's in rollout is never offered, even if no code names it.

## Rules that must always hold
1. A flag is settled only when it's fully on everywhere or fully off everywhere, and only a settled flag is offered for retirement.
2. A suggested condition agrees with the original for every value of the remaining terms, wherever the enclosing conditions hold.
3. A suggested condition makes the same calls as the original, in the same order, apart from tests of flags.
4. Code that can still run is never reported as dead.
5. A flag that isn't in the register is reported, and is never taken to be on or off.
6. A file that couldn't be checked is never passed over in silence.
7. The checker changes no file.
