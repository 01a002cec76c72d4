// These tests run the real main on a simulated machine.
import server/scenarios { CommandResult, main_host, run_command, write_file }

const files = [
  ("flags.csv", "flag,staging,production\nbeta,on,25%\n"),
  ("clean.js", "if (isEnabled('beta')) go()\n"),
  ("typo.js", "\nx = isEnabled('btea')\n"),
]

fn with_tool(scene: fn()) {
  scenarios.run(main, autostart: false, files: files.map(x => (x.0, x.1.bytes)), scene)
}

fn unknown(place: Str, name: Str) -> Text {
  "{place}: unknown flag: \"{name}\" isn't in the register\n"
}

fn refusal(message: Str) -> CommandResult {
  CommandResult { exit_code: 2, stderr: "staleflags: {message}\n" }
}

test "the exit code says whether anything was found" with scenarios {
  with_tool(() => {
    expect run_command("flags.csv clean.js") == CommandResult {}
    expect run_command("flags.csv clean.js typo.js")
      == CommandResult { exit_code: 1, stdout: unknown("typo.js:2", "btea") }
  })
}

test "a folder is searched for source files, and each is checked once" with scenarios {
  with_tool(() => {
    for name in ["a.go", "lib/b.rs", "notes.txt", ".git/c.js", "lib/node_modules/d.js"] {
      write_file("src/{name}", `isEnabled("x")`)
    }

    expect run_command("flags.csv src/ ./src/a.go").stdout
      == unknown("src/a.go:1", "x") + unknown("src/lib/b.rs:1", "x")
  })
}

test "options say how flags are tested, and in what language" with scenarios {
  with_tool(() => {
    write_file("a.txt", `isEnabled("x"); on("y"); flags.z`)
    expect run_command("flags.csv a.txt --language java --call on --prefix flags.").stdout
      == unknown("a.txt:1", "y") + unknown("a.txt:1", "z")
  })
}

test "what can't be checked is reported" with scenarios {
  with_tool(() => {
    write_file("bad.csv", "flag,production\nx,maybe")
    write_file("docs/a.txt", "")
    write_file("deep.js", "`$\{".repeat(2000))
    expect run_command("bad.csv clean.js") == refusal(
      `bad.csv:2: the state for production is "maybe", but has to be on, off, partial or a percentage`
    )

    expect run_command("no.csv clean.js") == refusal("no.csv: no such file or folder")
    expect run_command("flags.csv no.js") == refusal("no.js: no such file or folder")
    expect run_command("flags.csv docs") == refusal("docs: there are no source files in it")
    expect run_command("flags.csv deep.js")
      == refusal("deep.js: not checked: it's nested too deeply")
    expect run_command("flags.csv docs/a.txt")
      == refusal("docs/a.txt: its extension isn't known, so pass --language")

    expect run_command("flags.csv").exit_code == 2
  })
}

test "the files after a damaged one are still checked" with scenarios {
  with_tool(() => {
    write_file("bad.js", "\nif (a) \{")
    expect run_command("flags.csv bad.js typo.js") == CommandResult {
      ..refusal("bad.js:2: not checked: this \{ isn't closed"),
      stdout: unknown("typo.js:2", "btea"),
    }
  })
}

test "a file or a folder that can't be read fails the run, and the rest is checked" with scenarios {
  with_tool(() => {
    for name in ["a.js", "src/b.js", "src/lib/c.js"] { write_file(name, "") }

    // The fake disk denies even a look at the path, so it's the folder above that can't be listed.
    (denied, reported) = each(("a.js", "a.js"), ("src/b.js", "src"), ("src/lib/c.js", "src/lib"))
    main_host().edit_disk(disk => disk.denied = [denied])
    expect run_command("flags.csv a.js src typo.js") == CommandResult {
      ..refusal("{reported}: access is denied"),
      stdout: unknown("typo.js:2", "btea"),
    }
  })
}

test "control characters in the source don't reach the terminal" with scenarios {
  with_tool(() => {
    write_file("a.js", "isEnabled('\u{1b}[2J')")
    expect run_command("flags.csv a.js").stdout == unknown("a.js:1", "\u{fffd}[2J")
  })
}

test "settled flags are offered for retirement, with their uses" with scenarios {
  with_tool(() => {
    write_file(
      "all.csv",
      "flag,staging,production\nnew-cart,on,100%\nbeta,on,off\ncart,off,off\nold,off,off",
    )
    write_file(
      "a.js",
      "const NAME = 'new-cart'\r\nx = isEnabled('new-cart') ? FLAG_old : 'new-cart-2'",
    )
    expect run_command("all.csv a.js --prefix FLAG_") == CommandResult {
      exit_code: 1,
      stdout: """
        all.csv:2: retire: "new-cart" is on everywhere
            tested at a.js:2
            named at a.js:1
        all.csv:4: retire: "cart" is off everywhere
            not used in the files that were checked
        all.csv:5: retire: "old" is off everywhere
            tested at a.js:2

        """,
    }
  })
}

test "a flag isn't called unused if a file couldn't be checked" with scenarios {
  with_tool(() => {
    write_file("all.csv", "flag,production\nold,off")
    write_file("bad.js", "isEnabled('old'")
    retire = "all.csv:2: retire: \"old\" is off everywhere\n"
    warning = "    it may also be used in what couldn't be checked\n"
    expect run_command("all.csv clean.js no.js").stdout.ends_with(retire + warning)
    expect run_command("all.csv bad.js").stdout == "{retire}    named at bad.js:1\n{warning}"
  })
}

test "a prefixed name counts as a use even where it isn't a test" with scenarios {
  with_tool(() => {
    write_file("all.csv", "flag,production\nOLD,off")
    write_file("a.c", "#ifdef FLAG_OLD\nint THRESHOLD;\n#endif")
    expect run_command("all.csv a.c --prefix FLAG_").stdout
      == "all.csv:2: retire: \"OLD\" is off everywhere\n    named at a.c:1\n"
  })
}

test "no suggestion is made whose literals would be changed by printing" with scenarios {
  with_tool(() => {
    literal =
      each("`a\nb`".bytes, "'a\tb'".bytes, "'a\u{202e}b'".bytes, concat(["'", [0xe9], "'"])[..])
    write_file("a.js", concat(["if (a && a && s == ", literal, ") go()"]))
    printed = run_command("flags.csv a.js").stdout
    expect printed.starts_with("a.js:1: simplify by hand: a && a && s == ")
      and not printed.contains("==>")

    write_file("a.js", concat(["if (save(", literal, ") && false && a) \{}"]))
    expect run_command("flags.csv a.js").stdout.ends_with(" (keep its calls and effects)\n")
  })
}

test "a dropped call is warned of last, and not where nothing is suggested" with scenarios {
  with_tool(() => {
    write_file("on.csv", "flag,production\non,on")
    write_file(
      "a.js",
      "if (isEnabled('on', f()) && g('\t')) \{}\nif (g('\t') || isEnabled('on', f())) \{}",
    )
    printed = run_command("on.csv a.js").stdout
    lines = printed.lines()
    expect lines[0].starts_with("a.js:1: simplify by hand: ") and lines[0].ends_with("')")
    expect lines[1].ends_with(" (keep its calls and effects) (drops a call inside a flag test)")
  })
}

test "any other literal is suggested exactly" with scenarios {
  with_tool(() => {
    write_file("a.js", `if (a && a && s == "é  \t // b") go()`)
    expect run_command("flags.csv a.js").stdout.ends_with(`  ==>  a && s == "é  \t // b"` + "\n")
  })
}

fn expect_refusal(option: Str, value: Str, reason: Str) {
  expect run_command("flags.csv typo.js {option} '{value}'")
    == refusal("{option}: {reason} (see --help)")
}

test "a mistyped option is refused" with scenarios {
  with_tool(() => {
    for option in ["--call", "--prefix"] {
      expect_refusal(option, " ", "can't be blank")
      for value in ["isOn,isOff", "isOn isOff", " isOn", "flags.\tisOn", "isOn\u{a0}"] {
        expect_refusal(option, value, "can't hold white space or a comma")
      }
    }

    for value in ["isOn()", "flags.", "flags.0"] {
      expect_refusal("--call", value, "has to end in a name")
    }

    expect_refusal("--prefix", "FLAG_*", "can't end in *")
  })
}

test "an option that's only unusual is accepted" with scenarios {
  with_tool(() => {
    spelling = each("on2", "$", "_", "activé", "flags().on", "Flags::on", "(*flags)->on")
    write_file("a.c", "{spelling}(\"x\"); {spelling}y;")
    expect run_command("flags.csv a.c --call '{spelling}' --prefix '{spelling}'")
      == CommandResult { exit_code: 1, stdout: unknown("a.c:1", "x") + unknown("a.c:1", "y") }
  })
}

test "a slip in an option never lets a misspelt flag pass" with scenarios {
  with_tool(() => {
    write_file("a.js", `if (flags.isOn("typo") && FLAG_typo) a();`)
    (option, meant) = each(("--call", "flags.isOn"), ("--prefix", "FLAG_"))
    var slips: List<Text> = ["{meant}*", "{meant}.*"]
    for at in 0..=meant.size {
      for stray in [" ", "\n", "\u{3000}", ","] { slips.push("{meant[..at]}{stray}{meant[at..]}") }
    }

    if option == "--call" {
      for ending in ["(", "()", `("")`, ".", "?.", "::", ";"] { slips.push("{meant}{ending}") }
    }

    expect run_command("flags.csv a.js {option} {meant}").exit_code == 1
    for slip in slips {
      result = run_command("flags.csv a.js {option} '{slip}'")
      expect result.exit_code == 2 and result.stdout == "" and result.stderr.contains(option)
    }
  })
}
