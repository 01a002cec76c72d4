// These tests run the real main on a simulated machine.
import server/scenarios { CommandResult, main_host, run_command, write_file }

const files = [
  ("flags.csv", "flag,staging,production\nbeta,on,25%\n"),
  ("clean.js", "if (isEnabled('beta')) go()\n"),
  ("typo.js", "\nx = isEnabled('btea')\n"),
]

fn with_tool(scene: fn()) {
  scenarios.run(main, autostart: false, files: files.map(x => (x.0, x.1.bytes)), scene)
}

fn unknown(place: Str, name: Str) -> Text {
  "{place}: unknown flag: \"{name}\" isn't in the register\n"
}

// `report` is all that's printed, without its last line break.
fn findings(report: Str) -> CommandResult { CommandResult { exit_code: 1, stdout: "{report}\n" } }

fn refusal(message: Str) -> CommandResult {
  CommandResult { exit_code: 2, stderr: "staleflags: {message}\n" }
}

test "the exit code says whether anything was found" with scenarios {
  with_tool(() => {
    expect run_command("flags.csv clean.js") == CommandResult {}
    expect run_command("flags.csv clean.js typo.js")
      == CommandResult { exit_code: 1, stdout: unknown("typo.js:2", "btea") }
  })
}

test "a folder is searched for source files, and each is checked once" with scenarios {
  with_tool(() => {
    for name in ["a.go", "lib/b.rs", "notes.txt", ".git/c.js", "lib/node_modules/d.js"] {
      write_file("src/{name}", `isEnabled("x")`)
    }

    expect run_command("flags.csv src/ ./src/a.go").stdout
      == unknown("src/a.go:1", "x") + unknown("src/lib/b.rs:1", "x")
  })
}

test "options say how flags are tested, and in what language" with scenarios {
  with_tool(() => {
    write_file("a.txt", `isEnabled("x"); on("y"); flags.z`)
    expect run_command("flags.csv a.txt --language java --call on --prefix flags.").stdout
      == unknown("a.txt:1", "y") + unknown("a.txt:1", "z")
  })
}

test "a folder's own files are checked, and a named file by its --language" with scenarios {
  with_tool(() => {
    write_file("r.csv", "flag,dev,prod\nst,on,off\n")
    write_file("src/a.go", "package a\nvar x = IsEnabled(\"one\")\n")
    write_file("src/lib/b.rs", `fn f() { is_enabled("two"); }`)
    write_file("src/.cache/c.js", `isEnabled("hidden");`)
    write_file("src/node_modules/d.js", `isEnabled("vendored");`)
    write_file("src/e.txt", `isEnabled("text")`)
    write_file("page.inc", `class P { boolean b = isEnabled("three"); }`)

    expect run_command("r.csv src src/a.go page.inc --language java") == findings(`
      src/a.go:2: unknown flag: "one" isn't in the register
      src/lib/b.rs:1: unknown flag: "two" isn't in the register
      page.inc:1: unknown flag: "three" isn't in the register
      `)
  })
}

test "what can't be checked is reported" with scenarios {
  with_tool(() => {
    write_file("bad.csv", "flag,production\nx,maybe")
    write_file("docs/a.txt", "")
    write_file("deep.js", "`$\{".repeat(2000))
    expect run_command("bad.csv clean.js") == refusal(
      `bad.csv:2: the state for production is "maybe", but has to be on, off, partial or a percentage`
    )

    expect run_command("no.csv clean.js") == refusal("no.csv: no such file or folder")
    expect run_command("flags.csv no.js") == refusal("no.js: no such file or folder")
    expect run_command("flags.csv docs") == refusal("docs: there are no source files in it")
    expect run_command("flags.csv deep.js")
      == refusal("deep.js: not checked: it's nested too deeply")
    expect run_command("flags.csv docs/a.txt")
      == refusal("docs/a.txt: its extension isn't known, so pass --language")

    expect run_command("flags.csv").exit_code == 2
  })
}

test "the files after a damaged one are still checked" with scenarios {
  with_tool(() => {
    write_file("bad.js", "\nif (a) \{")
    expect run_command("flags.csv bad.js typo.js") == CommandResult {
      ..refusal("bad.js:2: not checked: this \{ isn't closed"),
      stdout: unknown("typo.js:2", "btea"),
    }
  })
}

test "a file or a folder that can't be read fails the run, and the rest is checked" with scenarios {
  with_tool(() => {
    for name in ["a.js", "src/b.js", "src/lib/c.js"] { write_file(name, "") }

    // The fake disk denies even a look at the path, so it's the folder above that can't be listed.
    (denied, reported) = each(("a.js", "a.js"), ("src/b.js", "src"), ("src/lib/c.js", "src/lib"))
    main_host().edit_disk(disk => disk.denied = [denied])
    expect run_command("flags.csv a.js src typo.js") == CommandResult {
      ..refusal("{reported}: access is denied"),
      stdout: unknown("typo.js:2", "btea"),
    }
  })
}

test "control characters in the source don't reach the terminal" with scenarios {
  with_tool(() => {
    write_file("a.js", "isEnabled('\u{1b}[2J')")
    expect run_command("flags.csv a.js").stdout == unknown("a.js:1", "\u{fffd}[2J")
  })
}

test "only a flag that's fully on or fully off everywhere is settled" with scenarios {
  with_tool(() => {
    write_file(
      "r.csv",
      "flag,dev,prod\na,ON,100.0%\nb,0%,off\nc,on,99.999%\nd,partial,on\ne,off,0.001%\n",
    )
    write_file(
      "a.js",
      `
        if (isEnabled("a") && isEnabled("c")) p();
        if (isEnabled("b") || isEnabled("e") || isEnabled("d")) q();
        `,
    )

    expect run_command("r.csv a.js") == findings(`
      a.js:1: simplify: isEnabled("a") && isEnabled("c")  ==>  isEnabled("c")
      a.js:2: simplify: isEnabled("b") || isEnabled("e") || isEnabled("d")  ==>  isEnabled("e") || isEnabled("d")
      r.csv:2: retire: "a" is on everywhere
          tested at a.js:1
      r.csv:3: retire: "b" is off everywhere
          tested at a.js:2
      `)
  })
}

test "settled flags are offered for retirement, with their uses" with scenarios {
  with_tool(() => {
    write_file(
      "all.csv",
      "flag,staging,production\nnew-cart,on,100%\nbeta,on,off\ncart,off,off\nold,off,off",
    )
    write_file(
      "a.js",
      "const NAME = 'new-cart'\r\nx = isEnabled('new-cart') ? FLAG_old : 'new-cart-2'",
    )
    expect run_command("all.csv a.js --prefix FLAG_") == CommandResult {
      exit_code: 1,
      stdout: """
        all.csv:2: retire: "new-cart" is on everywhere
            tested at a.js:2
            named at a.js:1
        all.csv:4: retire: "cart" is off everywhere
            not used in the files that were checked
        all.csv:5: retire: "old" is off everywhere
            tested at a.js:2

        """,
    }
  })
}

test "a flag isn't called unused if a file couldn't be checked" with scenarios {
  with_tool(() => {
    write_file("all.csv", "flag,production\nold,off")
    write_file("bad.js", "isEnabled('old'")
    retire = "all.csv:2: retire: \"old\" is off everywhere\n"
    warning = "    it may also be used in what couldn't be checked\n"
    expect run_command("all.csv clean.js no.js").stdout.ends_with(retire + warning)
    expect run_command("all.csv bad.js").stdout == "{retire}    named at bad.js:1\n{warning}"
  })
}

test "a prefixed name counts as a use even where it isn't a test" with scenarios {
  with_tool(() => {
    write_file("all.csv", "flag,production\nOLD,off")
    write_file("a.c", "#ifdef FLAG_OLD\nint THRESHOLD;\n#endif")
    expect run_command("all.csv a.c --prefix FLAG_").stdout
      == "all.csv:2: retire: \"OLD\" is off everywhere\n    named at a.c:1\n"
  })
}

test "no suggestion is made whose literals would be changed by printing" with scenarios {
  with_tool(() => {
    literal =
      each("`a\nb`".bytes, "'a\tb'".bytes, "'a\u{202e}b'".bytes, concat(["'", [0xe9], "'"])[..])
    write_file("a.js", concat(["if (a && a && s == ", literal, ") go()"]))
    printed = run_command("flags.csv a.js").stdout
    expect printed.starts_with("a.js:1: simplify by hand: a && a && s == ")
      and not printed.contains("==>")

    write_file("a.js", concat(["if (save(", literal, ") && false && a) \{}"]))
    expect run_command("flags.csv a.js").stdout.ends_with(" (keep its calls and effects)\n")
  })
}

test "a dropped call is warned of last, and not where nothing is suggested" with scenarios {
  with_tool(() => {
    write_file("on.csv", "flag,production\non,on")
    write_file(
      "a.js",
      "if (isEnabled('on', f()) && g('\t')) \{}\nif (g('\t') || isEnabled('on', f())) \{}",
    )
    printed = run_command("on.csv a.js").stdout
    lines = printed.lines()
    expect lines[0].starts_with("a.js:1: simplify by hand: ") and lines[0].ends_with("')")
    expect lines[1].ends_with(" (keep its calls and effects) (drops a call inside a flag test)")
  })
}

test "any other literal is suggested exactly" with scenarios {
  with_tool(() => {
    write_file("a.js", `if (a && a && s == "é  \t // b") go()`)
    expect run_command("flags.csv a.js").stdout.ends_with(`  ==>  a && s == "é  \t // b"` + "\n")
  })
}

test "a label ends a range, a template isn't cut, and a tab isn't suggested" with scenarios {
  with_tool(() => {
    write_file("r.csv", "flag,dev,prod\nnew,on,on\n")
    write_file(
      "a.cpp",
      `
        void f() {
          if (failed) goto done;
          if (isEnabled("new")) return;
          a();
          b();
        done:
          if (pick<A<int> || B>(x) && isEnabled("new")) c();
          if (s == "aTABb" && isEnabled("new")) d();
        }
        `.replace("TAB", "\t"),
    )

    expect run_command("r.csv a.cpp") == findings(
      `
        a.cpp:3: always true: isEnabled("new")
        a.cpp:4-5: dead code: the branch on line 3 always jumps away before it
        a.cpp:8: simplify by hand: s == "aTABb" && isEnabled("new")
        r.csv:2: retire: "new" is on everywhere
            tested at a.cpp:3
            tested at a.cpp:7
            tested at a.cpp:8
        `.replace("TAB", "\u{fffd}")
    )
  })
}

fn expect_refusal(option: Str, value: Str, reason: Str) {
  expect run_command("flags.csv typo.js {option} '{value}'")
    == refusal("{option}: {reason} (see --help)")
}

test "a mistyped option is refused" with scenarios {
  with_tool(() => {
    for option in ["--call", "--prefix"] {
      expect_refusal(option, " ", "can't be blank")
      for value in ["isOn,isOff", "isOn isOff", " isOn", "flags.\tisOn", "isOn\u{a0}"] {
        expect_refusal(option, value, "can't hold white space or a comma")
      }
    }

    for value in ["isOn()", "flags.", "flags.0"] {
      expect_refusal("--call", value, "has to end in a name")
    }

    expect_refusal("--prefix", "FLAG_*", "can't end in *")
  })
}

test "an option that's only unusual is accepted" with scenarios {
  with_tool(() => {
    spelling = each("on2", "$", "_", "activé", "flags().on", "Flags::on", "(*flags)->on")
    write_file("a.c", "{spelling}(\"x\"); {spelling}y;")
    expect run_command("flags.csv a.c --call '{spelling}' --prefix '{spelling}'")
      == CommandResult { exit_code: 1, stdout: unknown("a.c:1", "x") + unknown("a.c:1", "y") }
  })
}

test "a slip in an option never lets a misspelt flag pass" with scenarios {
  with_tool(() => {
    write_file("a.js", `if (flags.isOn("typo") && FLAG_typo) a();`)
    (option, meant) = each(("--call", "flags.isOn"), ("--prefix", "FLAG_"))
    var slips: List<Text> = ["{meant}*", "{meant}.*"]
    for at in 0..=meant.size {
      for stray in [" ", "\n", "\u{3000}", ","] { slips.push("{meant[..at]}{stray}{meant[at..]}") }
    }

    if option == "--call" {
      for ending in ["(", "()", `("")`, ".", "?.", "::", ";"] { slips.push("{meant}{ending}") }
    }

    expect run_command("flags.csv a.js {option} {meant}").exit_code == 1
    for slip in slips {
      result = run_command("flags.csv a.js {option} '{slip}'")
      expect result.exit_code == 2 and result.stdout == "" and result.stderr.contains(option)
    }
  })
}

test "if a source can't be checked, only a file's own constants are followed" with scenarios {
  with_tool(() => {
    write_file("a.js", "const OWN = 'own'; isEnabled(OWN); isEnabled(OTHER)")
    write_file("b.js", "const OTHER = 'other'")
    write_file("bad.go", "\{")
    write_file("deep.js", "if ({"(a && ".repeat(600)}b{")".repeat(600)}) c()")
    own = unknown("a.js:1", "own")
    expect run_command("flags.csv a.js b.js --follow").stdout == own + unknown("a.js:1", "other")

    command = "flags.csv a.js b.js {each("no.js", "bad.go", "deep.js", "flags.csv")}"
    result = run_command("{command} --follow")
    expect result
      == CommandResult { exit_code: 2, stdout: own, stderr: run_command(command).stderr }
  })
}

test "constants, enum members and properties are followed" with scenarios {
  with_tool(() => {
    write_file("r.csv", "flag,dev,prod\nnew-cart,on,on\nlegacy-tax,off,off\nexpress-pay,on,25%\n")
    write_file(
      "cart.js",
      `
        import { NEW_CART, Flag, KEYS } from "./keys";
        if (flags.isEnabled(Flag.LegacyTax)) {
          addTax();
        }
        if (flags.isEnabled(NEW_CART, user.getId()) && ok) show();
        if (flags.isEnabled(Flag.ExpressPay)) pay();
        if (!flags.isEnabled(KEYS.cart) || flags.isEnabled(KEYS.express)) wait();
        `,
    )
    write_file(
      "keys.ts",
      `
        export const NEW_CART: string = "new-cart";
        export enum Flag {
          LegacyTax = "legacy-tax",
          ExpressPay = "expres-pay",
        }
        export const KEYS = { cart: 'new-cart', express: 'express-pay' } as const;
        export const TITLE = "Your cart";
        `,
    )

    expect run_command("r.csv cart.js keys.ts --follow") == findings(`
      cart.js:2: always false: flags.isEnabled(Flag.LegacyTax)
      cart.js:3: dead code: the condition on line 2 is always false
      cart.js:5: simplify: flags.isEnabled(NEW_CART, user.getId()) && ok  ==>  ok (drops a call inside a flag test)
      cart.js:6: unknown flag: "expres-pay" isn't in the register
      cart.js:7: simplify: !flags.isEnabled(KEYS.cart) || flags.isEnabled(KEYS.express)  ==>  flags.isEnabled(KEYS.express)
      r.csv:2: retire: "new-cart" is on everywhere
          tested at cart.js:5
          tested at cart.js:7
          named at keys.ts:1
          named at keys.ts:6
      r.csv:3: retire: "legacy-tax" is off everywhere
          tested at cart.js:2
          named at keys.ts:3
      `)

    expect run_command("r.csv cart.js keys.ts") == findings(`
      r.csv:2: retire: "new-cart" is on everywhere
          named at keys.ts:1
          named at keys.ts:6
      r.csv:3: retire: "legacy-tax" is off everywhere
          named at keys.ts:3
      `)
  })
}

test "each language's constants serve its own files" with scenarios {
  with_tool(() => {
    write_file("r.csv", "flag,dev,prod\nlegacy-tax,off,off\n")
    write_file(
      "Tax.java",
      `
        class Tax { void f() {
          if (client.isEnabled(Flags.TAX) || ok) a();
          if (client.isEnabled(Other.TAX) || ok) b();
          if (client.isEnabled(TAX_FLAG) || ok) c();
        } }
        `,
    )
    write_file("Flags.java", `class Flags { public static final String TAX = "legacy-tax"; }`)
    write_file(
      "a.cs",
      `
        static class Keys { public const string Tax = @"legacy-tax"; }
        class A { void F() {
          if (IsEnabled(Keys.Tax) || ok) B();
        } }
        `,
    )
    write_file(
      "main.go",
      `
        package main
        func f() {
          if client.IsEnabled(toggles.Tax) || ok { a() }
        }
        `,
    )
    write_file(
      "names.go",
      `
        package toggles
        const (
          Tax = "legacy-tax"
        )
        `,
    )
    write_file(
      "main.rs",
      `
        fn f() {
            if is_enabled(crate::flags::TAX) || ok { a(); }
        }
        `,
    )
    write_file("flags.rs", `pub const TAX: &str = "legacy-tax";`)
    write_file(
      "b.cpp",
      `
        namespace keys { constexpr auto kTax = "legacy-tax"; }
        void f() {
          if (is_enabled(TAX_FLAG) || ok) a();
          if (is_enabled(keys::kTax) || ok) b();
        }
        `,
    )
    write_file("b.h", `#define TAX_FLAG "legacy-tax"`)

    expect run_command(
      "r.csv Tax.java Flags.java a.cs main.go names.go main.rs flags.rs b.cpp b.h --follow"
    )
      == findings(`
        Tax.java:2: simplify: client.isEnabled(Flags.TAX) || ok  ==>  ok
        a.cs:3: simplify: IsEnabled(Keys.Tax) || ok  ==>  ok
        main.go:3: simplify: client.IsEnabled(toggles.Tax) || ok  ==>  ok
        main.rs:2: simplify: is_enabled(crate::flags::TAX) || ok  ==>  ok
        b.cpp:3: simplify: is_enabled(TAX_FLAG) || ok  ==>  ok
        b.cpp:4: simplify: is_enabled(keys::kTax) || ok  ==>  ok
        r.csv:2: retire: "legacy-tax" is off everywhere
            tested at Tax.java:2
            tested at a.cs:3
            tested at main.go:3
            tested at main.rs:2
            tested at b.cpp:3
            tested at b.cpp:4
            named at Flags.java:1
            named at a.cs:1
            named at names.go:3
            named at flags.rs:1
            named at b.cpp:1
            named at b.h:1
        `)
  })
}

test "constants that disagree make a flag unclear" with scenarios {
  with_tool(() => {
    write_file("r.csv", "flag,dev,prod\nnew-cart,on,on\nlegacy-tax,off,off\nexpress-pay,on,25%\n")
    write_file(
      "a.js",
      `
        export const FLAG = "new-cart";
        if (isEnabled(FLAG) && ok) a();
        `,
    )
    write_file("b.js", `export const FLAG = "legacy-tax";`)
    write_file(
      "c.js",
      `
        import { FLAG } from "./b";
        if (isEnabled(FLAG) && ok) c();
        `,
    )

    expect run_command("r.csv a.js b.js c.js --follow") == findings(`
      a.js:2: simplify: isEnabled(FLAG) && ok  ==>  ok
      c.js:2: unclear flag: FLAG may be "legacy-tax" or "new-cart"
      r.csv:2: retire: "new-cart" is on everywhere
          tested at a.js:2
          named at a.js:1
      r.csv:3: retire: "legacy-tax" is off everywhere
          named at b.js:1
      `)
  })
}

test "a name with another meaning is left alone" with scenarios {
  with_tool(() => {
    write_file("r.csv", "flag,dev,prod\nlegacy-tax,off,off\n")
    write_file(
      "a.js",
      `
        export const TAX = "legacy-tax";
        export const PICKED = "legacy-tax";
        `,
    )
    write_file(
      "b.js",
      `
        export let PICKED = choose();
        function f(TAX) {
          if (isEnabled(TAX) || ok) b();
        }
        `,
    )
    write_file(
      "c.js",
      `
        import { TAX } from "./a";
        import { PICKED } from "./b";
        if (isEnabled(PICKED) || ok) c();
        if (isEnabled(TAX) || ok) d();
        if (isEnabled(TAX + suffix) || ok) e();
        `,
    )
    write_file(
      "d.js",
      `
        import { OTHER as TAX } from "./other";
        if (isEnabled(TAX) || ok) g();
        `,
    )

    expect run_command("r.csv a.js b.js c.js d.js --follow") == findings(`
      c.js:4: simplify: isEnabled(TAX) || ok  ==>  ok
      r.csv:2: retire: "legacy-tax" is off everywhere
          tested at c.js:4
          named at a.js:1
          named at a.js:2
      `)
  })
}

test "a damaged file keeps constants to their own files" with scenarios {
  with_tool(() => {
    write_file("r.csv", "flag,dev,prod\nlegacy-tax,off,off\n")
    write_file(
      "a.js",
      `
        import { TAX } from "./b";
        const OWN = "legacy-tax";
        if (isEnabled(OWN) || ok) a();
        if (isEnabled(TAX) || ok) b();
        `,
    )
    write_file("b.js", `export const TAX = "legacy-tax";`)
    write_file("broken.js", `function f() {`)

    result = run_command("r.csv a.js b.js broken.js --follow")
    expect result.exit_code == 2 and result.stderr.contains("broken.js")
    expect result.stdout.trim_suffix("\n") == `
      a.js:3: simplify: isEnabled(OWN) || ok  ==>  ok
      r.csv:2: retire: "legacy-tax" is off everywhere
          tested at a.js:3
          named at a.js:2
          named at b.js:1
          it may also be used in what couldn't be checked
      `
  })
}

test "a variable that holds a settled test is followed" with scenarios {
  with_tool(() => {
    write_file("r.csv", "flag,dev,prod\nnew-cart,on,on\nlegacy-tax,off,off\nexpress-pay,on,25%\n")
    write_file(
      "a.ts",
      `
        const TAX = "legacy-tax";
        async function f(user) {
          const fresh = await flags.isEnabled("new-cart", user.getId());
          let untaxed = !flags.isEnabled(TAX);
          const fast = flags.isEnabled("express-pay");
          if (!fresh) {
            showOld();
          }
          items.forEach(item => {
            if (untaxed && fast) send(item);
          });
          if (fresh) {
            return render(fresh);
          }
          fallBack();
        }
        function g(fresh) {
          if (fresh && ok) h();
        }
        `,
    )
    write_file(
      "b.go",
      `
        package main
        func f() {
          taxed := client.IsEnabled("legacy-tax")
          if taxed || ok { a() }
        }
        `,
    )

    expect run_command("r.csv a.ts b.go --follow") == findings(`
      a.ts:6: always false: !fresh
      a.ts:7: dead code: the condition on line 6 is always false
      a.ts:10: simplify: untaxed && fast  ==>  fast
      a.ts:12: always true: fresh
      a.ts:15: dead code: the branch on line 12 always jumps away before it
      b.go:4: simplify: taxed || ok  ==>  ok
      r.csv:2: retire: "new-cart" is on everywhere
          tested at a.ts:3
      r.csv:3: retire: "legacy-tax" is off everywhere
          tested at a.ts:4
          tested at b.go:3
          named at a.ts:1
      `)
  })
}

test "a variable that may change or be hidden is left alone" with scenarios {
  with_tool(() => {
    write_file("r.csv", "flag,dev,prod\nnew-cart,on,on\n")
    write_file(
      "a.js",
      `
        function f() {
          let on = isEnabled("new-cart");
          for (const item of items) {
            if (on && item.ok) a();
            on = false;
          }
        }
        function g() {
          const on = isEnabled("new-cart");
          states.forEach(on => {
            if (on && ok) b();
          });
          const maybe = flags?.isEnabled("new-cart");
          if (maybe && ok) c();
        }
        `,
    )
    write_file(
      "b.cpp",
      `
        void f() {
          bool on = isEnabled("new-cart");
          adjust(on);
          if (on && ok) a();
          bool kept = isEnabled("new-cart");
          if (ok && kept) b();
        }
        `,
    )
    write_file(
      "C.java",
      `
        class C {
          boolean on = isEnabled("new-cart");
          void f() { if (on && ok) a(); }
        }
        `,
    )

    expect run_command("r.csv a.js b.cpp C.java --follow") == findings(`
      b.cpp:6: simplify: ok && kept  ==>  ok
      r.csv:2: retire: "new-cart" is on everywhere
          tested at a.js:2
          tested at a.js:9
          tested at a.js:13
          tested at b.cpp:2
          tested at b.cpp:5
          tested at C.java:2
      `)
  })
}

test "a constant is seen after ?., and where it switches a steady flag" with scenarios {
  with_tool(() => {
    write_file("r.csv", "flag,dev,prod\nold,off,off\nst,on,off\n")
    write_file(
      "a.js",
      `
        const OLD = "old", ST = "st";
        function f() {
          if (isEnabled?.(OLD) && x) a();
          if (isEnabled(ST)) {
            work();
            if (!isEnabled('st'))
              dead();
            setFlag(ST, false);
            if (!isEnabled("st")) live();
          }
        }
        `,
    )

    expect run_command("r.csv a.js --follow") == findings(`
      a.js:6: always false: !isEnabled('st')
      a.js:7: dead code: the condition on line 6 is always false
      r.csv:2: retire: "old" is off everywhere
          tested at a.js:3
          named at a.js:1
      `)
  })
}

test "a kill switch gets no entry, and the run passes" with scenarios {
  with_tool(() => {
    write_file("r.csv", "flag,dev,prod\nkill-payments,off,off\nexpress-pay,on,25%\n")
    write_file(
      "a.js",
      `
        function pay() {
        if (isEnabled("kill-payments")) {
          return refuse();
        }
        charge();
        }
        `,
    )

    expect run_command("r.csv a.js --keep kill-payments") == CommandResult {}
  })
}

test "the rest of a condition with a permanent flag is still simplified" with scenarios {
  with_tool(() => {
    write_file(
      "r.csv",
      `
        flag,dev,prod
        kill-payments,off,off
        new-cart,on,on
        legacy-tax,off,0%
        `,
    )
    write_file(
      "a.js",
      `
        if (isEnabled("new-cart") && !isEnabled("kill-payments")) pay();
        if (isEnabled("kill-payments") && isEnabled("legacy-tax")) {
          refundTax();
        }
        `,
    )

    expect run_command("r.csv a.js --keep kill-payments") == findings(`
      a.js:1: simplify: isEnabled("new-cart") && !isEnabled("kill-payments")  ==>  !isEnabled("kill-payments")
      a.js:2: always false: isEnabled("kill-payments") && isEnabled("legacy-tax")
      a.js:3: dead code: the condition on line 2 is always false
      r.csv:3: retire: "new-cart" is on everywhere
          tested at a.js:1
      r.csv:4: retire: "legacy-tax" is off everywhere
          tested at a.js:2
      `)
  })
}

test "a pattern matches a whole name or its start, by case" with scenarios {
  with_tool(() => {
    write_file(
      "r.csv",
      `
        flag,dev,prod
        ops-cache,on,on
        Ops-mail,on,on
        devops-log,off,off
        kill,off,off
        kill-search,off,off
        audit,on,100%
        `,
    )
    write_file(
      "a.go",
      `
        package main
        func f() {
          if IsEnabled("ops-cache") && IsEnabled("audit") { a() }
          if IsEnabled("kill") || IsEnabled("kill-search") { b() }
        }
        `,
    )

    expect run_command("r.csv a.go --keep 'ops-*' --keep kill --keep 'audit*' --keep 'spare-*'")
      == findings(`
        a.go:4: simplify: IsEnabled("kill") || IsEnabled("kill-search")  ==>  IsEnabled("kill")
        r.csv:3: retire: "Ops-mail" is on everywhere
            not used in the files that were checked
        r.csv:4: retire: "devops-log" is off everywhere
            not used in the files that were checked
        r.csv:6: retire: "kill-search" is off everywhere
            tested at a.go:4
        `)
  })
}

test "a permanent flag may be switched between two tests of it" with scenarios {
  with_tool(() => {
    write_file("r.csv", "flag,dev,prod\nread-only,on,off\nkill-payments,off,off\n")
    write_file(
      "A.java",
      `
        class A { void f() {
          if (!isEnabled("read-only")) {
            prepare();
            if (isEnabled("read-only")) abort();
          }
          if (isEnabled("kill-payments") || isEnabled("kill-payments")) stop();
        } }
        `,
    )

    expect run_command("r.csv A.java --keep '*'") == findings(`
      A.java:6: simplify: isEnabled("kill-payments") || isEnabled("kill-payments")  ==>  isEnabled("kill-payments")
      `)
  })
}

test "a pattern is matched with a flag's name, and not a constant's" with scenarios {
  with_tool(() => {
    write_file("r.csv", "flag,dev,prod\nops-cache,on,on\nnew-cart,on,on\n")
    write_file(
      "a.ts",
      `
        import { CACHE, CART } from "./keys";
        function f() {
          const cached = isEnabled(CACHE);
          const fresh = isEnabled(CART);
          if (cached && fresh) a();
          if (!isEnabled(CACHE)) b();
        }
        `,
    )
    write_file(
      "keys.ts",
      `
        export const CACHE = "ops-cache";
        export const CART = "new-cart";
        `,
    )

    expect run_command("r.csv a.ts keys.ts --follow --keep 'ops-*' --keep CART") == findings(`
      a.ts:5: simplify: cached && fresh  ==>  cached
      r.csv:3: retire: "new-cart" is on everywhere
          tested at a.ts:4
          named at keys.ts:2
      `)
  })
}

test "a permanent flag is left alone under --prefix and --call" with scenarios {
  with_tool(() => {
    write_file("r.csv", "flag,dev,prod\nSAFE_MODE,off,off\nOLD_IO,off,off\n")
    write_file(
      "a.c",
      `
        void f(void) {
          if (FLAG_SAFE_MODE || FLAG_OLD_IO) slow();
          if (flag_on("SAFE_MODE")) warn();
        }
        `,
    )

    expect run_command("r.csv a.c --prefix FLAG_ --call flag_on --keep SAFE_MODE") == findings(`
      a.c:2: simplify: FLAG_SAFE_MODE || FLAG_OLD_IO  ==>  FLAG_SAFE_MODE
      r.csv:3: retire: "OLD_IO" is off everywhere
          tested at a.c:2
      `)
  })
}

test "a pattern that's blank or has an early star is refused" with scenarios {
  with_tool(() => {
    for value in ["", " ", "\t", "\u{3000}"] { expect_refusal("--keep", value, "can't be blank") }
    for value in ["*-payments", "a*b", "**", "*a*", "ops-* "] {
      expect_refusal("--keep", value, "can only have a * at its end")
    }
  })
}

test "a permanent flag's row in the register is still checked" with scenarios {
  with_tool(() => {
    write_file("r.csv", "flag,dev,prod\nkill-payments,off,armed\n")
    write_file("a.js", `if (isEnabled("kill-payments")) stop();`)
    expect run_command("r.csv a.js --keep kill-payments") == refusal(
      `r.csv:2: the state for prod is "armed", but has to be on, off, partial or a percentage`
    )
  })
}

// The comparison isn't decided, since a flag that isn't in the register may be undefined.
test "a pattern hides no unknown or unclear flag" with scenarios {
  with_tool(() => {
    write_file("r.csv", "flag,production\nkill-a,off\nkill-b,off")
    write_file("a.js", "if (isEnabled('kill-c') == false || isEnabled('kill-c')) a(); else b()")
    write_file("b.c", "#define X \"kill-a\"\n#define X \"kill-b\"\nif (isEnabled(X)) a();")
    unclear = "b.c:3: unclear flag: X may be \"kill-a\" or \"kill-b\"\n"
    expect run_command("r.csv a.js b.c --follow --keep 'kill-*' --keep kill-c --keep X")
      == CommandResult { exit_code: 1, stdout: unknown("a.js:1", "kill-c").repeat(2) + unclear }
  })
}

test "a test with an out or a ref argument stays in a suggestion" with scenarios {
  with_tool(() => {
    write_file("r.csv", "flag,dev,prod\nnew,on,on\n")
    write_file(
      "a.cs",
      `
        class A { void F() {
          if (flags.IsEnabled("new", out variant) && variant == 2) a();
          if (flags.IsEnabled("new", ref n))
            b(n);
          else
            c();
        } }
        `,
    )

    expect run_command("r.csv a.cs") == findings(`
      a.cs:2: simplify: flags.IsEnabled("new", out variant) && variant == 2  ==>  (flags.IsEnabled("new", out variant) || true) && variant == 2
      a.cs:3: always true: flags.IsEnabled("new", ref n) (keep its calls and effects: flags.IsEnabled("new", ref n) || true)
      a.cs:6: dead code: the condition on line 3 is always true
      r.csv:2: retire: "new" is on everywhere
          tested at a.cs:2
          tested at a.cs:3
      `)
  })
}

test "a test that's given an address may assign, whatever its flag" with scenarios {
  with_tool(() => {
    write_file("r.csv", "flag,dev,prod\nnew,on,on\nbeta,on,25%\n")
    write_file(
      "a.c",
      `
        void f(void) {
          if (isEnabled("new", &v) && v == 2) a();
          if (isEnabled("new", m & 4) && v == 2) b();
          if (!err) { if (!isEnabled("beta", &err)) c(); else if (err) live(); }
        }
        `,
    )

    write_file(
      "b.go",
      `
        package b
        func f() {
          if IsEnabled("new", &v) && v == 2 { a() }
        }
        `,
    )

    write_file(
      "c.rs",
      `
        fn f() {
            if is_enabled("new", &mut v) && v == 2 { a(); }
            if is_enabled("new", &user) && v == 2 { b(); }
        }
        `,
    )

    expect run_command("r.csv a.c b.go c.rs") == findings(`
      a.c:2: simplify: isEnabled("new", &v) && v == 2  ==>  (isEnabled("new", &v) || true) && v == 2
      a.c:3: simplify: isEnabled("new", m & 4) && v == 2  ==>  v == 2
      b.go:3: simplify: IsEnabled("new", &v) && v == 2  ==>  (IsEnabled("new", &v) || true) && v == 2
      c.rs:2: simplify: is_enabled("new", &mut v) && v == 2  ==>  (is_enabled("new", &mut v) || true) && v == 2
      c.rs:3: simplify: is_enabled("new", &user) && v == 2  ==>  v == 2
      r.csv:2: retire: "new" is on everywhere
          tested at a.c:2
          tested at a.c:3
          tested at b.go:3
          tested at c.rs:2
          tested at c.rs:3
      `)
  })
}

test "a block that changes a steady flag has no dead code, unlike one that only calls"
    with scenarios {
  with_tool(() => {
    write_file("r.csv", "flag,dev,prod\nst,on,off\n")
    write_file(
      "a.c",
      `
        void a(void) {
          if (!FLAG_st) {
            other();
            if (FLAG_st)
              work();
          }
        }
        void b(void) {
          if (!FLAG_st) {
            load(&FLAG_st);
            if (FLAG_st)
              work();
          }
        }
        void c(void) {
          if (!FLAG_st) {
            FLAG_st++;
            if (FLAG_st)
              work();
          }
        }
        void d(void) {
          if (!FLAG_st) {
            set_flag("st", 1);
            if (FLAG_st)
              work();
          }
        }
        void e(void) {
          if (!isEnabled("st")) {
            FLAG_st = 1;
            if (isEnabled("st"))
              work();
          }
        }
        `,
    )

    expect run_command("r.csv a.c --prefix FLAG_") == findings(`
      a.c:4: always false: FLAG_st
      a.c:5: dead code: the condition on line 4 is always false
      `)
  })
}

test "a steady flag can be changed in a list, by delete or by out" with scenarios {
  with_tool(() => {
    write_file("r.csv", "flag,dev,prod\nst,on,off\n")
    write_file(
      "a.go",
      `
        package a
        func f() {
          if !flags.st {
            flags.st, err = load()
            if flags.st { live() }
          }
        }
        `,
    )

    write_file(
      "b.js",
      `
        if (flags.st) {
          delete flags.st;
          if (!flags.st) live();
        }
        `,
    )

    write_file(
      "c.cs",
      `
        class C { void F() {
          if (!Flags.st) {
            TryParse(s, out Flags.st);
            if (Flags.st) Live();
          }
        } }
        `,
    )

    expect run_command("r.csv a.go b.js c.cs --prefix flags. --prefix Flags.") == CommandResult {}
  })
}

test "a C++ call only reads a steady flag, but may change a variable" with scenarios {
  with_tool(() => {
    write_file("r.csv", "flag,dev,prod\nnew,on,on\nst,on,off\n")
    write_file(
      "a.cpp",
      `
        void f() {
          if (!FLAG_st) { in >> FLAG_st; if (FLAG_st) live(); }
          if (!FLAG_st) { bool& r = FLAG_st; r = true; if (FLAG_st) live(); }
          if (!FLAG_st) {
            log(FLAG_st, mask & FLAG_st);
            if (FLAG_st)
              dead();
          }
        }
        void g() { bool on = FLAG_new; log(on); if (on) a(); else live(); }
        void h() { bool on = FLAG_new; log(!on); if (on && x) a(); }
        `,
    )

    expect run_command("r.csv a.cpp --prefix FLAG_ --follow") == findings(`
      a.cpp:6: always false: FLAG_st
      a.cpp:7: dead code: the condition on line 6 is always false
      a.cpp:11: simplify: on && x  ==>  x
      r.csv:2: retire: "new" is on everywhere
          tested at a.cpp:10
          tested at a.cpp:11
      `)
  })
}

test "C#'s in and Rust's & only read a steady flag, but stop a variable" with scenarios {
  with_tool(() => {
    write_file("r.csv", "flag,dev,prod\nnew,on,on\nst,on,off\n")
    write_file(
      "a.cs",
      `
        class A {
          void F() { if (flags.st) { Show(in flags.st); if (flags.st && x) P(); } }
          void G() { var on = IsEnabled("new"); Show(in on); if (on && x) P(); }
          void H() { if (IsEnabled("new", in user) && x) P(); }
        }
        `,
    )
    write_file(
      "b.rs",
      `
        fn f() { if flags.st { show(&flags.st); if flags.st && x { p(); } } }
        fn g() { if flags.st { load(&mut flags.st); if flags.st && x { p(); } } }
        fn h() { let on = is_enabled("new"); show(&on); if on && x { p(); } }
        `,
    )

    expect run_command("r.csv a.cs b.rs --prefix flags. --follow") == findings(`
      a.cs:2: simplify: flags.st && x  ==>  x
      a.cs:4: simplify: IsEnabled("new", in user) && x  ==>  x
      b.rs:1: simplify: flags.st && x  ==>  x
      r.csv:2: retire: "new" is on everywhere
          tested at a.cs:3
          tested at a.cs:4
          tested at b.rs:3
      `)
  })
}

test "a wide space hides no flag and no keyword" with scenarios {
  with_tool(() => {
    write_file("r.csv", "flag,dev,prod\nnew,on,on\n")
    write_file(
      "a.js",
      [
        "function f(x) \{",
        "  if (isEnabled(\"new\")) \{",
        "\u{3000}if (x)",
        "      return;",
        "  }",
        "  live();",
        "}",
        "const a =\u{3000}isEnabled(\"typo\");",
        "const b =\u{2003}isEnabled(\"tpyo\");",
        "if\u{3000}(!isEnabled(\"new\"))\u{3000}dead();",
      ].join("\n"),
    )

    expect run_command("r.csv a.js") == findings(`
      a.js:2: always true: isEnabled("new")
      a.js:8: unknown flag: "typo" isn't in the register
      a.js:9: unknown flag: "tpyo" isn't in the register
      a.js:10: always false: !isEnabled("new")
      a.js:10:28-10:34: dead code: the condition on line 10 is always false
      r.csv:2: retire: "new" is on everywhere
          tested at a.js:2
          tested at a.js:10
      `)
  })
}

test "a test in a macro's body is a use or an unknown flag" with scenarios {
  with_tool(() => {
    write_file("r.csv", "flag,dev,prod\nnew,on,on\n")
    write_file(
      "a.c",
      `
        #define NEW_CART isEnabled("typo")
        #define FRESH(u) \
          (ready && isEnabled("new", u))
        #define HINT "isEnabled(\"quoted\")" /* isEnabled("remark") */
        void f(void) { if (NEW_CART || FRESH(user)) a(); }
        `,
    )

    expect run_command("r.csv a.c") == findings(`
      a.c:1: unknown flag: "typo" isn't in the register
      r.csv:2: retire: "new" is on everywhere
          tested at a.c:3
      `)
  })
}

test "a test in an #if is one too, and an include guard isn't" with scenarios {
  with_tool(() => {
    write_file("r.csv", "flag,dev,prod\nold,off,off\n")
    write_file(
      "a.h",
      `
        #ifndef FLAG_H
        #define FLAG_H
        #define PICK(n) FLAG_exp_##n
        #if FLAG_old
        int a;
        #elif FLAG_typo && !defined(FLAG_debug)
        int b;
        #endif
        #endif
        `,
    )

    expect run_command("r.csv a.h --prefix FLAG_") == findings(`
      a.h:6: unknown flag: "typo" isn't in the register
      r.csv:2: retire: "old" is off everywhere
          tested at a.h:4
      `)
  })
}

test "an #if may repeat a brace, and a block with a #define isn't dead" with scenarios {
  with_tool(() => {
    write_file("r.csv", "flag,dev,prod\nold,off,off\n")
    write_file(
      "a.c",
      `
        #ifdef WIDE
        void f(long n) {
        #else
        void f(int n) {
        #endif
          if (isEnabled("old")) {
        #   define LIMIT 4
            a();
          }
          if (isEnabled("old")) {
            b();
          }
        }
        #if 0 // left over
        }
        #endif
        `,
    )

    expect run_command("r.csv a.c") == findings(`
      a.c:6: always false: isEnabled("old")
      a.c:10: always false: isEnabled("old")
      a.c:11: dead code: the condition on line 10 is always false
      r.csv:2: retire: "old" is off everywhere
          tested at a.c:6
          tested at a.c:10
      `)
  })
}

test "a macro is a constant until an #undef, even in another macro" with scenarios {
  with_tool(() => {
    write_file("r.csv", "flag,dev,prod\nnew,on,on\n")
    write_file(
      "a.c",
      `
        #define USE_CART isEnabled(CART)
        #define ASK(CART) isEnabled(CART)
        #define USE_GIFT isEnabled(GIFT)
        void f() { if (isEnabled(CART) && x) a(); if (isEnabled(TAX)) b(); }
        `,
    )
    write_file(
      "keys.h",
      `
        #define CART /* the new one */ "new"
        #define GIFT \
          "gift"
        #define TAX "tax"
        #undef TAX
        `,
    )

    expect run_command("r.csv a.c keys.h --follow") == findings(`
      a.c:3: unknown flag: "gift" isn't in the register
      a.c:4: simplify: isEnabled(CART) && x  ==>  x
      r.csv:2: retire: "new" is on everywhere
          tested at a.c:1
          tested at a.c:4
          named at keys.h:1
      `)
  })
}

test "a negated await of a settled test is judged" with scenarios {
  with_tool(() => {
    write_file("r.csv", "flag,dev,prod\nnew,on,on\nold,off,off\n")
    write_file(
      "a.cs",
      `
        class A { async Task F() {
          if (!await flags.IsEnabled("new")) {
            Dead();
          }
        } }
        `,
    )

    write_file(
      "b.js",
      `
        async function f(x) {
          if (x && !await isEnabled("old")) a();
          if (!await isEnabled("old")) return;
          dead();
        }
        `,
    )

    expect run_command("r.csv a.cs b.js") == findings(`
      a.cs:2: always false: !await flags.IsEnabled("new")
      a.cs:3: dead code: the condition on line 2 is always false
      b.js:2: simplify: x && !await isEnabled("old")  ==>  x
      b.js:3: always true: !await isEnabled("old")
      b.js:4: dead code: the branch on line 3 always jumps away before it
      r.csv:2: retire: "new" is on everywhere
          tested at a.cs:2
      r.csv:3: retire: "old" is off everywhere
          tested at b.js:2
          tested at b.js:3
      `)
  })
}
