# Reviews

## 2027-01-07, at 425f734
Tried: about 150 small sources in the six languages, on bodies without braces, `#if`, shadowed and
changed variables, imports, odd white space and `--prefix`. Also `--keep` at its edges and with the
other options, odd registers, overlapping operands, links, a pipe, a cut file and a full disk.
No bug was found in `--keep` or in reading the register.

The JDK's and Go's libraries and a C++ include tree each took about 10 s with `--follow`. Only one
file was refused, which is broken on purpose, and the findings that were read against their source
were right. 30,000 files of random tokens gave no panic. Of 33 large and awkward shapes, only a chain
of 30,000 tests, each the receiver of the next, took over 10 s (54 s), and nobody writes that.

Every case below uses this register, in which `st` is steady:

    flag,dev,prod
    new,on,on
    old,off,off
    st,on,off
    beta,on,25%

### Bugs, worst first
**1. With `--prefix`, live code is called dead after a block changes a steady flag.** With
`--prefix FLAG_`:

    if (!FLAG_st) {
      load(&FLAG_st);
      if (FLAG_st) live();
    }

Right: no finding, as with `FLAG_st = load();` on line 2. README.md and NOTES.md say that a steady flag
keeps its answer only until the code names it, and rule 4 forbids calling live code dead. Built with
gcc and a `load` that sets it, `live()` runs.
Got: `3: always false: FLAG_st`, and `live();` is dead code. Each of these on line 2 does the same:
- `FLAG_st++;`, and with their own prefixes Go's `flags.st, err = load()`, JavaScript's
  `delete flags.st` and C#'s `TryParse(s, out Flags.st)`.
- `set_flag("st", 1);`. With `--follow` and a constant for `"st"` there's no finding, against rule 10.
- `FLAG_st = 1;`, when the two tests are `isEnabled("st")`.

**2. With `--follow`, a default import is taken for an unrelated constant.** All three files are checked:

    a.ts:  const Flags = { CART: "old" } as const;
    b.ts:  export default { CART: "beta" } as const;
    c.ts:  import Flags from "./b";
           if (isEnabled(Flags.CART)) live();

Right: the call is left alone, as it is after `import { default as Flags }`, which means the same. The
name is c.ts's own choice, so rules 4 and 9 apply, and a.ts doesn't even export its `Flags`.
Got: `c.ts:2: always false`, and `live();` is dead code, though "beta" is in rollout. A bare
`import FLAG from "./b"` does the same.

**3. A misspelt flag in a `#define` passes the run.** In a C file:

    #define NEW_CART isEnabled("typo")
    void f() { if (NEW_CART) a(); }

Right: `1: unknown flag: "typo"`. That's rule 5, and README.md says that a test anywhere outside a
condition still counts. It needs no macro to be expanded.
Got: nothing about "typo", and exit 0 if no flag is settled. `#if FLAG_typo` with `--prefix FLAG_` is
missed too.

**4. A wide space makes live code dead, or hides a flag.** In JavaScript, with line 3 indented by
U+3000, the space that Japanese and Chinese keyboards type:

    function f(x) {
      if (isEnabled("new")) {
        if (x)
          return;
      }
      live();
    }

Right: only line 2's "always true", as with a plain or a no-break space. U+3000 is white space in
JavaScript and C#, and `live()` runs when x is false (rule 4).
Got: also `6: dead code`. And `isEnabled("typo")` just after U+3000 or U+2003 isn't reported (rule 5).

**5. With `--follow`, a parameter isn't seen if its method is named `switch`.** In TypeScript:

    const on = isEnabled("new");
    class Lamp { switch(on: boolean) { if (on) a(); else live(); } }

Right: no finding, since `on` is the parameter (rule 9).
Got: `2: always true: on`, and `live();` is dead code. A parameter that hides a constant is missed too.

**6. Three rare forms get live code called dead** (rule 4). In each, `live()` can run, so it should
have no finding, but it's reported as dead code.
- C: `if (isEnabled("new")) { switch (x) case 1: return; } live();`
- Go, with a line break after the `else`:

      if x == [1]int{1} { a() } else
      if IsEnabled("new") { return }
      live()

- Go with `--follow`, where the `return` assigns to `on`:

      func f() (on bool) {
        on, n := IsEnabled("new"), 1
        defer func() { if on { a(n) } else { live() } }()
        return false
      }

**7. A UTF-16 file without a byte-order mark passes unchecked.** Save `if (isEnabled("typo")) a();` as
UTF-16LE with no mark.
Right: it's refused with exit 2, as NOTES.md says of UTF-16 (rule 6).
Got: no message, and exit 0 if no flag is settled.

### Known gaps that could hurt, for the owner to decide
- **Unresolved imports give wrong findings even when every file is checked.** README.md's limits only
  warn of a file that wasn't. Each of these follows the matching rules, and calls the body of
  `if (isEnabled(FLAG))` dead when `FLAG` is really "beta". Should such a name be left alone?
  - A Rust file has `use crate::b::FLAG;`, and its own `mod tests { const FLAG: &str = "old"; }`.
    Built with rustc, the body runs. A TypeScript namespace does the same.
  - A Java class inherits `FLAG`, and another class in its file has a `FLAG` of "old".
  - `Flags.CART` comes through `export { V2 as Flags }`, and another file has an old `enum Flags`.
- **A flag that's in use can be listed as "not used in the files that were checked".** A link to a
  folder is skipped with no message, though a link to a source file gets one. So is a .vue file.
- **A settled flag that the code sets is still taken from the register.** With `--prefix FLAG_`,
  `FLAG_old = 1; if (FLAG_old) live();` is called dead, as in a test that overrides a flag.
- **A type argument or a cast hides a misspelt flag.** `isEnabled<T>("typo")`, `is_enabled::<T>("typo")`
  and `isEnabled("typo" as Flag)` aren't tests, so the run can pass.
- **An index is assumed to have no effect.** `m[k] && isEnabled("old")` is "always false" with no
  warning, though in a C++ map `m[k]` inserts a key.
