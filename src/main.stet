// staleflags REGISTER SOURCE...
//
// Reads the files and prints the report. Everything else is in modules that use no ports.
import cli
import io
import printf
import system
import ./checker { Checker }
import ./constants { Catalog }
import ./flag_tests { Syntax, default_calls, ends_in_name }
import ./language { Language, language_of }
import ./lexer { InvalidSource }
import ./register { InvalidRegister, KeepPattern, Register, is_named_by }

// Finds dead branches, unknown flags and flags that are ready for retirement. Exits with 0 if there
// are none, 1 if there are some, and 2 if something couldn't be checked.
data Options {
  register: cli.File,       // a CSV file with a header such as flag,staging,production
  sources: Sources,         // source files, or folders to search for them
  calls: List<Call>,        // a function that tests a flag, in place of isEnabled and the like
  prefixes: List<Prefix>,   // what comes before a flag's name in code, such as flags. or FLAG_
  language: Language?,      // the language of a named file whose extension isn't known
  follow: Bool,             // follow flags through constants and variables
  keep: List<KeepPattern>,  // a permanent flag to leave alone, or a name's start and *, as ops-*
}

type Sources = List<cli.File> where it.size > 0

// A mistyped option would match no code, and so pass the run without checking anything.
type CallOrPrefix = Text
  where not it.is_blank(), "can't be blank",
    not it.chars.any(c => c.is_space() or c == ','), "can't hold white space or a comma"

type Call = CallOrPrefix where ends_in_name(it), "has to end in a name"
type Prefix = CallOrPrefix where not it.ends_with("*"), "can't end in *"

Options is cli.Cli {
  register as "REGISTER",
  sources as "SOURCE",
  calls as "--call NAME",
  prefixes as "--prefix TEXT",
  language as "--language",
  keep as "--keep PATTERN"
}

// Reports what couldn't be checked, and remembers that there was something.
type Problems { count: Size = 0 }

fn Problems.report(edit self, message: Str) {
  @count += 1
  Log.line("staleflags: {system.unquoted_line(message)}")
}

type SourceFile { name: Text, path: Path, language: Language, contents: Contents = :unread }

// A file is only read once, since it may be a pipe, or be changed during the run.
type Contents = unread | kept(List<u8>) | unreadable(io.Error)

fn SourceFile.bytes(self) -> List<u8> {
  match @contents {
    :unread => io.read(@path)
    :kept(bytes) => bytes
    :unreadable(error) => fail error
  }
}

fn read_register(file: cli.File, edit problems: Problems) -> Register? {
  register.parse(io.read_text(file.path())) catch e {
    problems.report(match e {
      InvalidRegister(invalid) => "{file.text()}:{invalid.line}: {invalid.reason}"
      io.Error(error) => "{error.unquoted()}"
    })

    none
  }
}

fn is_searched(folder: Str) -> Bool {
  name = folder.cut_last('/').1 else folder
  not name.starts_with(".") and name != "node_modules"
}

fn search_folder(folder: cli.File, edit problems: Problems) -> List<SourceFile> {
  claim problems.count == old problems.count + Problems.report.calls.size

  prefix = if folder.text() == "." { "" } else { "{folder.text().trim_suffix("/")}/" }
  entries = io.walk(
    folder.path(),
    below => is_searched(below),
    on_failure: (_, error) => problems.report("{error.unquoted()}"),
  )

  var files = List<SourceFile>()
  for entry in entries {
    language = language_of(entry.name) else continue
    name = "{prefix}{entry.name}"
    if entry.stat.kind is :file {
      files.push(SourceFile { name, path: entry.path, language })
    } else if entry.stat.kind is not :folder {
      Log.line("staleflags: skipped {name}, which is a link or a special file")
    }
  }

  if files.is_empty() {
    problems.report("{folder.text()}: there are no source files in it")
  }

  files
}

fn list_operand(
  operand: cli.File,
  fallback: Language?,
  edit problems: Problems,
) -> List<SourceFile> {
  stat = io.stat(operand.path()) else fail io.error(operand.path(), :missing)
  if stat.kind is :folder { return search_folder(operand, edit problems) }

  language = language_of(operand.text()) else fallback else {
    problems.report("{operand.text()}: its extension isn't known, so pass --language")
    return []
  }

  [SourceFile { name: operand.text(), path: operand.path(), language }]
}

// A file that two operands lead to is listed once.
fn list_sources(options: Options, edit problems: Problems) -> List<SourceFile> {
  claim problems.count == old problems.count + Problems.report.calls.size

  var files = List<SourceFile>(), names = Set<Text>()
  for operand in options.sources {
    invariant problems.count == old problems.count + Problems.report.calls.size

    found = list_operand(operand, options.language, edit problems) catch e {
      problems.report("{e.unquoted()}")
      continue
    }

    for file in found {
      name = file.name.trim_prefix("./")
      if not names.has(name) { files.push(file) }
      names.add(name)
    }
  }

  files
}

fn read_ahead(edit files: [SourceFile]) {
  claim every io.read(_, _) failed _ { files.any(file => file.contents is :unreadable(_)) }

  for index in 0..files.size {
    invariant every io.read(_, _) failed _ {
      any done in 0..index { files[done].contents is :unreadable(_) }
    }

    edit file = files[index]
    file.contents = Contents.kept(io.read(file.path)) catch e { :unreadable(e) }
  }
}

// Returns none if a file can't be checked, which is reported when its turn comes.
fn survey(files: [SourceFile], checker: Checker) -> Catalog? {
  claim if Checker.survey failed _ { result is none }
  claim result is none or every file in files { file.contents is :kept(_) }

  var catalog = Catalog()
  for file in files {
    :kept(bytes) = file.contents else return none
    checker.survey(file.name, bytes, file.language, edit catalog) catch _ { return none }
  }

  catalog
}

fn share_constants(edit files: [SourceFile], edit checker: Checker, is_complete: Bool) {
  claim every io.read(_, _) failed _ { files.any(file => file.contents is :unreadable(_)) }
  claim before Checker.share(_, _) { is_complete and survey returned some(_) }

  read_ahead(edit files)
  if is_complete and survey(files, checker) is some(catalog) { checker.share(catalog) }
}

// Source code may hold characters that a terminal would act on. An entry's later lines are
// indented, so that they can't pass for entries.
fn shown(entry: Str) -> Text {
  entry.lines().map(line => printf.replace_control_chars(line)).join("\n    ")
}

fn print_entries(entries: [Text]) {
  claim Console.print.calls.size == entries.size
  claim before Console.print(text) {
    Console.print.calls.size < entries.size and text == shown(entries[Console.print.calls.size])
  }

  for entry in entries { Console.print(shown(entry)) }
}

// The runtime only reports lost output if main returns 0, which it never does after a finding.
fn finish_output(edit problems: Problems) {
  claim never uses Stdout except [Stdout.flush]

  if Stdout.flush() is :failed(reason) {
    problems.report("the report couldn't be written: {reason}")
  }
}

fn check_file(file: SourceFile, edit checker: Checker, edit problems: Problems) {
  // Either the file's entries are printed, or it's reported as a problem.
  claim (any Checker.check returned entries { print_entries(entries) called })
    or Problems.report called
  claim if file.contents is :unreadable(_) { Problems.report called }

  entries = checker.check(file.name, file.bytes(), file.language) catch e {
    return problems.report(match e {
      InvalidSource(invalid) => "{file.name}:{invalid.line}: not checked: {invalid.reason}"
      TooDeep(_) => "{file.name}: not checked: it's nested too deeply"
      io.Error(error) => "{error.unquoted()}"
    })
  }

  print_entries(entries)
}

fn main() -> u8 {
  claim never uses files except [files.read]

  // What's printed is what the checker returned, all of it and nothing else.
  claim never uses Stdout except [print_entries, finish_output, cli.read, cli.report]
  claim before print_entries(entries) {
    Checker.check returned entries or Checker.finish returned entries
  }

  claim after Checker.check returned entries { print_entries(entries) called }
  claim after Checker.finish returned entries { print_entries(entries) called }

  // A file that can't be read or parsed is reported, and fails the run.
  claim after list_operand failed _ { Problems.report called }
  claim after io.read(_, _) failed _ { Problems.report called }
  claim after Checker.check failed _ { Problems.report called }
  claim if Problems.report called { result == 2 }

  // The checker's permanent flags are just those that `--keep` names.
  claim before Checker.new(known, _) {
    any cli.read<Options> returned given {
      every name, flag in known.flags { flag.is_permanent == is_named_by(name, given.keep) }
    }
  }

  // Constants are only shared once every source has been found and surveyed.
  claim before Checker.share(_, _) { Problems.report never called and survey returned some(_) }

  // No listed file is passed over, and nor are the retirements.
  claim if result != 2 {
    after cli.read returned _ { list_sources called and Checker.finish called }
  }

  claim if result != 2 {
    every list_sources returned listed { check_file.calls.size == listed.size }
  }

  // A run fails unless all that it printed was written.
  claim if result != 2 {
    after print_entries(_) returned _ { last Stdout.flush() returned :done }
  }

  // A run that exits with 0 has found nothing.
  claim if result == 0 {
    every print_entries(entries) returned _ { entries.is_empty() }
  }

  options = cli.read<Options>("staleflags") catch e { return cli.report(e) }
  var problems = Problems {}
  var flags = read_register(options.register, edit problems) else return 2
  flags.keep(options.keep)
  syntax = Syntax {
    calls: if options.calls.is_empty() {
      default_calls
    } else {
      options.calls.map(call => Text(call))
    },
    prefixes: options.prefixes.map(prefix => Text(prefix)),
    follows_names: options.follow,
  }

  var checker = Checker(flags, syntax)
  var sources = list_sources(options, edit problems)
  if options.follow {
    share_constants(edit sources, edit checker, is_complete: problems.count == 0)
  }

  for index, file in sources {
    invariant check_file.calls.size == index
    invariant problems.count == Problems.report.calls.size
    invariant checker.finding_count > 0
      or every print_entries(entries) returned _ { entries.is_empty() }
    invariant (after io.read(_, _) failed _ { Problems.report called })
      or any later in index..sources.size { sources[later].contents is :unreadable(_) }

    check_file(file, edit checker, edit problems)
  }

  print_entries(checker.finish(options.register.text(), is_complete: problems.count == 0))
  finish_output(edit problems)

  if problems.count > 0 { 2 } else if checker.finding_count > 0 { 1 } else { 0 }
}
