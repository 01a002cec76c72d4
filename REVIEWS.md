# Reviews

## 2027-01-07, at 425f734
Tried: about 150 small sources in the six languages, on bodies without braces, `#if`, shadowed and
changed variables, imports, odd white space and `--prefix`. Also `--keep` at its edges and with the
other options, odd registers, overlapping operands, links, a pipe, a cut file and a full disk.
No bug was found in `--keep` or in reading the register.

The JDK's and Go's libraries and a C++ include tree each took about 10 s with `--follow`. Only one
file was refused, which is broken on purpose, and the findings that were read against their source
were right. 30,000 files of random tokens gave no panic. Of 33 large and awkward shapes, only a chain
of 30,000 tests, each the receiver of the next, took over 10 s (54 s), and nobody writes that.

Every case below uses this register, in which `st` is steady:

    flag,dev,prod
    new,on,on
    old,off,off
    st,on,off
    beta,on,25%

### Bugs, worst first
**1. With `--prefix`, live code is called dead after a block changes a steady flag.** With
`--prefix FLAG_`:

    if (!FLAG_st) {
      load(&FLAG_st);
      if (FLAG_st) live();
    }

Right: no finding, as with `FLAG_st = load();` on line 2. README.md and NOTES.md say that a steady flag
keeps its answer only until the code names it, and rule 4 forbids calling live code dead. Built with
gcc and a `load` that sets it, `live()` runs.
Got: `3: always false: FLAG_st`, and `live();` is dead code. Each of these on line 2 does the same:
- `FLAG_st++;`, and with their own prefixes Go's `flags.st, err = load()`, JavaScript's
  `delete flags.st` and C#'s `TryParse(s, out Flags.st)`.
- `set_flag("st", 1);`. With `--follow` and a constant for `"st"` there's no finding, against rule 10.
- `FLAG_st = 1;`, when the two tests are `isEnabled("st")`.

**2. With `--follow`, a default import is taken for an unrelated constant.** All three files are checked:

    a.ts:  const Flags = { CART: "old" } as const;
    b.ts:  export default { CART: "beta" } as const;
    c.ts:  import Flags from "./b";
           if (isEnabled(Flags.CART)) live();

Right: the call is left alone, as it is after `import { default as Flags }`, which means the same. The
name is c.ts's own choice, so rules 4 and 9 apply, and a.ts doesn't even export its `Flags`.
Got: `c.ts:2: always false`, and `live();` is dead code, though "beta" is in rollout. A bare
`import FLAG from "./b"` does the same.

**3. A misspelt flag in a `#define` passes the run.** In a C file:

    #define NEW_CART isEnabled("typo")
    void f() { if (NEW_CART) a(); }

Right: `1: unknown flag: "typo"`. That's rule 5, and README.md says that a test anywhere outside a
condition still counts. It needs no macro to be expanded.
Got: nothing about "typo", and exit 0 if no flag is settled. `#if FLAG_typo` with `--prefix FLAG_` is
missed too.

**4. A wide space makes live code dead, or hides a flag.** In JavaScript, with line 3 indented by
U+3000, the space that Japanese and Chinese keyboards type:

    function f(x) {
      if (isEnabled("new")) {
        if (x)
          return;
      }
      live();
    }

Right: only line 2's "always true", as with a plain or a no-break space. U+3000 is white space in
JavaScript and C#, and `live()` runs when x is false (rule 4).
Got: also `6: dead code`. And `isEnabled("typo")` just after U+3000 or U+2003 isn't reported (rule 5).

**5. With `--follow`, a parameter isn't seen if its method is named `switch`.** In TypeScript:

    const on = isEnabled("new");
    class Lamp { switch(on: boolean) { if (on) a(); else live(); } }

Right: no finding, since `on` is the parameter (rule 9).
Got: `2: always true: on`, and `live();` is dead code. A parameter that hides a constant is missed too.

**6. Three rare forms get live code called dead** (rule 4). In each, `live()` can run, so it should
have no finding, but it's reported as dead code.
- C: `if (isEnabled("new")) { switch (x) case 1: return; } live();`
- Go, with a line break after the `else`:

      if x == [1]int{1} { a() } else
      if IsEnabled("new") { return }
      live()

- Go with `--follow`, where the `return` assigns to `on`:

      func f() (on bool) {
        on, n := IsEnabled("new"), 1
        defer func() { if on { a(n) } else { live() } }()
        return false
      }

**7. A UTF-16 file without a byte-order mark passes unchecked.** Save `if (isEnabled("typo")) a();` as
UTF-16LE with no mark.
Right: it's refused with exit 2, as NOTES.md says of UTF-16 (rule 6).
Got: no message, and exit 0 if no flag is settled.

### Known gaps that could hurt, for the owner to decide
- **Unresolved imports give wrong findings even when every file is checked.** README.md's limits only
  warn of a file that wasn't. Each of these follows the matching rules, and calls the body of
  `if (isEnabled(FLAG))` dead when `FLAG` is really "beta". Should such a name be left alone?
  - A Rust file has `use crate::b::FLAG;`, and its own `mod tests { const FLAG: &str = "old"; }`.
    Built with rustc, the body runs. A TypeScript namespace does the same.
  - A Java class inherits `FLAG`, and another class in its file has a `FLAG` of "old".
  - `Flags.CART` comes through `export { V2 as Flags }`, and another file has an old `enum Flags`.
- **A flag that's in use can be listed as "not used in the files that were checked".** A link to a
  folder is skipped with no message, though a link to a source file gets one. So is a .vue file.
- **A settled flag that the code sets is still taken from the register.** With `--prefix FLAG_`,
  `FLAG_old = 1; if (FLAG_old) live();` is called dead, as in a test that overrides a flag.
- **A type argument or a cast hides a misspelt flag.** `isEnabled<T>("typo")`, `is_enabled::<T>("typo")`
  and `isEnabled("typo" as Flag)` aren't tests, so the run can pass.
- **An index is assumed to have no effect.** `m[k] && isEnabled("old")` is "always false" with no
  warning, though in a C++ map `m[k]` inserts a key.

## 2027-01-07, second review, at b43365b
This one looked where the first didn't, and doesn't repeat its bugs. It uses the same register.

Tried: putting settled tests into real code, and judging the findings by that language's own parser.
None of these showed a wrong finding.
- Go's library: 20,000 dead ranges, and 193,000 reads of variables with `--follow`. Of 32,000 tests,
  11 got no finding. Some of those are bug 6, and the rest have a composite literal in the header.
- The JDK, with many braces taken out: 32,000 dead ranges. The parser couldn't judge 21, which don't
  come from a flag. The nine of those that were looked at come from conditions that the code repeats.

Also Rust's library and some minified JavaScript as they are, about 80 small sources, file names with
line breaks or bytes that aren't UTF-8, and a register of 100,000 flags. Nothing panicked, and none of
23 large shapes took over 3 s. The C and C++ cases below were checked with g++, which had a small
stand-in for Boost's type. The right answers for the other languages come from their rules.

### Bugs, worst first
**1. A suggestion drops a test that assigns through `out`, `ref` or `&`, with no warning.** In C#:

    if (flags.IsEnabled("new", out variant) && variant == 2) a();

Right: the test stays, as it does with `variant = 2` for its argument. NOTES.md says that a test stays
if its arguments assign.
Got: `==>  variant == 2`. That still compiles if `variant` had a value, and then `a()` stops running
for those who got variant 2. `ref n` and C's `isEnabled("new", &v) && v == 2` do the same.

**2. The third branch of a three-valued C++ condition is called dead.** This is the usual way to read
a `boost::tribool`. It needs no flag and no option:

    if (result) accept();
    else if (!result) reject();
    else read_more();

Right: no finding. `!` is overloaded, and `read_more()` runs when the result is indeterminate (rule 4).
README.md doesn't list among its assumptions that `!a` is the opposite of `a`.
Got: `2: always true: !result`, and `3: dead code`.

**3. A JavaScript method named `if` or `while` is taken for a branch.** It needs no flag and no option:

    class Query {
      if(cond) {
        if (!cond) return this;
        return this.add();
      }
    }

Right: no finding, as when the method is named `when`. `query.if(false)` takes the first `return` (rule 4).
Got: `3: always false: !cond`, and `return this;` is dead code.

**4. With `--follow`, a C++ field is followed if its class has two macros before its name.**

    class API DEPRECATED("x") Cart { public:
      bool on = isEnabled("new");
      void f() { if (on) a(); else live(); }
    };
    int main() { Cart c; c.on = false; c.f(); }

Right: no finding, as with `class API Cart`. README.md says that fields are never followed, and
`live()` runs (rules 4 and 9).
Got: `3: always true: on`, and `live();` is dead code.

**5. `!await` hides a settled test.** In C#, and the same in JavaScript:

    if (!await flags.IsEnabled("new")) { Dead(); }

Right: "always false", and `Dead();` is dead code, as with `!(await …)`. With `--follow`, a variable
that holds `!await …` is decided too. It's the usual way to write a guard on an asynchronous test.
Got: no finding for the line, though it's listed under "tested at".

**6. A Go condition is passed over if it has the name `match`, `loop`, `async` or `unsafe`.**

    if match != nil && IsEnabled("old") { dead() }

Right: "always false", and `dead()` is dead code, as with `m != nil`. These are ordinary names in Go.
Got: no finding for the line.

**7. Three rare forms get a wrong answer.**
- TypeScript's old cast hides the code up to a string that looks like its closing tag. Right: line 2
  has an unknown flag (rule 5). Got: nothing, and exit 0 if no flag is settled. With double quotes on
  line 3, the file is refused instead.

      const s = <string>name;
      if (isEnabled("typo")) a();
      out += s + '</string>';

- C++: `if (n<A || B> == 1 && isEnabled("old")) a();`, where `n` is a template. Right: "always false",
  or no finding (rule 2). Got: `==>  n<A`, which doesn't compile.
- TypeScript: line 2 is a part of the value that's returned, so it's live (rule 4). Got: `2: dead code`.

      if (isEnabled("new")) return class A
        implements B { m() { live(); } };

### Known gaps that could hurt, for the owner to decide
- **A test in rollout is assumed to have no effect, even when it's given an address.** In C,
  `if (!err) { if (!isEnabled("beta", &err)) a(); else if (err) live(); }` calls the error's handler dead.
- **A macro that hides a call is taken for a variable.** With `#define NEXT next()` in the same file,
  `if (NEXT) a(); else if (NEXT) live();` calls `live();` dead, and `NEXT && isEnabled("old")` is
  "always false" with no word of the call. A Rust macro's `$c` does the same. README.md's assumption
  about macros doesn't mention calls.
- **With `--follow`, three more things can change what a name holds unseen.** Each gets live code
  called dead.
  - A C++ operator that takes a reference, as in Unreal's `Ar << on;`, which loads into `on`.
  - A default that the build overrides: `#ifndef FLAG`, and then `#define FLAG "old"`.
  - A field `on` that an anonymous Java class inherits from another checked file, and that hides a
    local variable `on`.
- **If two prefixes overlap, the first wins.** With `--prefix FF_ --prefix FF_EXP_`, `FF_EXP_old` is
  the unknown flag "EXP_old", and its dead branch is missed. The other order finds it.
- **`--prefix Flags.` takes Java's `Flags.class` for an unknown flag,** so that run can never pass.
