# Notes

## Rules that must always hold
1. A flag is settled only when it's fully on everywhere or fully off everywhere. Only a settled flag is offered for retirement, even if no code names another.
2. A suggested condition agrees with the original for every value of the remaining terms, wherever the enclosing conditions hold.
3. A suggested condition makes the same calls as the original, in the same order, apart from tests of flags and the calls in a settled test's receiver and arguments. No finding drops one of those inner calls that could have run without saying so on its line, and none drops a test that assigns.
4. Code that can still run is never reported as dead.
5. A flag that isn't in the register is reported, in a directive too and whatever kind of space is beside it. It's never taken to be on or off, or to be permanent.
6. A source file that can't be read or parsed is reported, and fails the run.
7. The checker changes no file.
8. A flag gets the same findings as in plain quotes when it's named by any other string that README.md lists, or by a followed constant, whatever the order of the files.
9. A constant or a variable is only followed with `--follow`, and never where its own file may change it or give its name another meaning.
10. A flag in the register is permanent exactly if its name matches a `--keep` pattern. A permanent flag is never offered for retirement, and never taken to be on or off because of its states.

## Other rules

### Input
- A register is refused if it lacks its header, repeats a flag, or has a missing or unreadable state. Names are case-sensitive, and percentages are never rounded.
- A `--keep` pattern is taken as it's written. Its spaces and commas are part of it, since a flag's name may have them.
- In a folder, files with other extensions, hidden folders, `node_modules` and links are skipped. A folder with no source file is an error.
- A file is refused if its brackets, strings or comments aren't closed, if it's UTF-16, or if it nests about 1,000 deep. The other files are still checked, and no flag is then called unused.
- The spaces are Unicode's White_Space, U+200B and U+FEFF. Only LF and CR end a line.

### Tests of flags
- A test is only simplified if its receiver is a chain of names, private names, tuple fields, calls, indexes and non-null `!`s. After another, such as `(a || b).`, `new Flags().` or `get<T>().`, it just counts as a use or as an unknown flag.
- A qualified `--call` or `--prefix` such as `flags.` also matches `flags!.`, but not `flags?.`.
- A name in C#'s or Java's `"""…"""`, or in Rust's byte or C strings, doesn't make a call a test.
- In a directive, a macro's own parameter names no flag and no constant, as in `#define ON(name) flags.name`. Nor does a header in `__has_include`. With `--follow`, constants are followed there, but variables aren't.
- A comparison with `true` or `false` counts as a test of the flag only if the flag is in the register, since another may be undefined.

### Conditions
- Conditions are reported even if they test no flag, as `if (false)` or a repeat of an enclosing condition is.
- A suggestion never reorders operands, and judges each only by those before it, so it isn't always the shortest.
- A test of a settled flag is dropped along with its receiver, its arguments and any `await`. If those assign, count, wait or jump, it stays, as in `isEnabled("off", n++) && false`. An `out`, `ref` or `&` argument assigns in any call inside them, and after a C# label, as in `result: out v`. Other calls that would have run are kept, as in `save() && false`.
- `!await test` is judged just as `!(await test)` is, and is printed as it was written.
- For the warning about a dropped call, a constructor, a macro, a tagged template, another flag's test and a call in a callback all count as calls. So does what can't be told from one, such as `Some(a)` or C's `(T)(a)`. `sizeof(a)`, `nameof(a)` and the like don't.
- Operands are compared by their text, apart from how a flag's name is quoted, so `x == 1` says nothing about `x != 1`. A test of an unclear flag has no effect, like any test of a flag, but says nothing about another test, even one that's spelled the same.
- What a block implies about an operand is forgotten once a statement or a call has run, since missing dead code is better than calling live code dead. That goes for a flag in rollout too, whether or not its test names a user. Only a steady flag's answer lasts longer. It's forgotten in callbacks and open-ended loops, and once the code names the flag, or its test's receiver or arguments:
  - Code names the flag by a word or a string, with or without a `--prefix`, whichever way the flag is tested. With `--follow`, the name of any constant that holds it counts too.
  - Another test of it doesn't count, unless that's a prefixed name that may be changed: by an assignment, also in a list or a destructuring, by `++`, `--`, `delete`, `out`, `ref` or C++'s `>>`, or by taking its address, a C++ reference or Rust's `&mut`. `log(FLAG_a)`, C#'s `in` and Rust's `&` only read it.
- A search for a very large condition's value gives up after a fixed amount of work, which can only hide a finding, or warn of a call that could never have run.

### Dead code
- The code after a branch is dead if a decided condition makes that branch always return, throw, break, continue or `goto`. The range stops at a label, a directive or a hoisted declaration. It isn't reported if it's unclear where the branch begins or ends, as just after a directive. In C and C++, `throw(e)` isn't taken for a jump, since in C it's a call.
- A dead body without braces is covered whole, with any `else` of an `if` inside it. The range stops early only where the body may have ended: at a directive, after what may be a C macro, as in `EACH(x) if (…)`, at an unclear line break in JavaScript, as after `await` or `>`, or after braces that may be a block's, as in `[&]{…}();`. In JavaScript, a `while` after a `do` without braces in the same block gets no range.
- A C or C++ block with a label, a `#define` or an `#undef` in it is never dead. Both sides of an `#if` are checked, and a branch that an `#if` cuts across is left alone.
- Inside dead code, only unknown and unclear flags are reported.

### Following constants and variables
- `this`, `self`, `Self`, `super` and `crate` name no constant's owner. A Rust `impl` counts as its type's class, and `mod.rs` is named by its folder.
- A qualified constant isn't followed if the test's file declares its first word or its owner as a variable or an alias, or as a class or an object that lacks it.
- A property isn't a constant if a spread or a computed key comes after it, or if its file or the test's changes the object. An `#undef` counts as a declaration that isn't a constant.
- A member of a C or C++ `enum` without `class` does match a bare name, which is then left alone.
- A declaration in a block outside functions, such as an `if`'s or a Rust trait's, is no constant, and hides its name as a local variable does.
- A followed or unclear constant that also matches a `--prefix` isn't a second test.
- A variable that's declared in the header of an `if`, a `for` or a `switch` is followed to the end of that statement. In Go, C and C++, it stops at the next `case`. A C or C++ variable isn't followed if a `goto` may skip its declaration, or if a macro in its file names it.
- In C, C++ and C#, a variable's type has to be inferred, a Boolean or a built-in integer, since `std::optional<bool>` is true even when it holds false.
- A method call on a variable may change it if it's Rust's `let mut`, or in C# unless it's `ToString`.
- JavaScript's `with` and `eval` stop the variables of their block, and the constants in their file, from being followed.
