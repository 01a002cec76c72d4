// The register: a CSV file that gives each flag's state in every environment.
import csv

pub type State = on | off | partial

// A permanent flag is meant to stay, and someone may switch it at any moment.
pub data Flag { line: Int, states: List<State>, is_permanent: Bool = false } where states.size > 0

pub data Register { flags: Map<Text, Flag> }

pub data InvalidRegister { line: Int, reason: Text }

// A flag's whole name, or the start of one followed by `*`.
pub type KeepPattern = Text
  where not it.is_blank(), "can't be blank",
    not it.trim_suffix("*").has('*'), "can only have a * at its end"

fn matches(pattern: KeepPattern, name: Str) -> Bool {
  if pattern.strip_suffix("*") is some(start) { name.starts_with(start) } else { name == pattern }
}

// Says whether a pattern is the name itself, or any start of it and then a `*`.
pub spec fn is_named_by(name: [u8], patterns: [KeepPattern]) -> Bool {
  any pattern in patterns {
    pattern.bytes == name or any size in 0..=name.size {
      pattern.size == size + 1 and pattern.bytes[..size] == name[..size] and pattern[size] == '*'
    }
  }
}

// Makes the flags that match a pattern permanent. It adds no flag, so a misspelt one stays unknown.
pub fn Register.keep(edit self, patterns: [KeepPattern]) {
  claim every name: Text { @flags.has(name) == (old @flags).has(name) }
  claim every name, flag in @flags {
    flag == Flag { ..(old @flags)[name], is_permanent: is_named_by(name, patterns) }
  }

  for name, edit flag in @flags {
    flag.is_permanent = patterns.any(pattern => matches(pattern, name))
  }
}

// Returns the answer that the flag gives to everyone, or none if it isn't settled.
pub fn Flag.settled_value(self) -> Bool? {
  claim (result == true) == (not @is_permanent and every state in @states { state == :on })
  claim (result == false) == (not @is_permanent and every state in @states { state == :off })

  if @is_permanent { return none }
  if @states.all(state => state == :on) { return true }
  if @states.all(state => state == :off) { return false }
  none
}

pub fn Register.settled_value(self, name: Str) -> Bool? {
  claim result == if @flags.get(name) is some(flag) { flag.settled_value() } else { none }

  // Nobody, in any environment, gets the other answer, and nothing is assumed of an unknown flag.
  claim if result is some(value) {
    @flags.has(name)
      and not @flags[name].is_permanent
      and every state in @flags[name].states { state != :partial and (state == :on) == value }
  }

  (try @flags.get(name)).settled_value()
}

// Says whether everyone in an environment gets the same answer, so that a change of user can't
// change it, and nobody is expected to switch it.
pub fn Register.is_steady(self, name: Str) -> Bool {
  claim result
    == (@flags.has(name)
      and not @flags[name].is_permanent
      and every state in @flags[name].states { state != :partial })

  @flags.get(name) is some(flag) and not flag.is_permanent and not flag.states.has(:partial)
}

// Says whether the text is digits that spell `whole`, with at most a point and zeros after them.
spec fn spells_exactly(number: [u8], whole: Int) -> Bool {
  point = number.find('.') else number.size
  point > 0
    and (every digit in number[..point] { '0' <= digit <= '9' })
    and value_of_digits(number[..point], 10) == whole
    and point != number.size - 1
    and every at in point + 1..number.size { number[at] == '0' }
}

// Says whether the cell is this word or exactly this percentage, apart from case and outer spaces.
spec fn says(cell: Str, word: Str, percentage: Int) -> Bool {
  text = cell.trim().lower_ascii()
  text == word or (text.ends_with("%") and spells_exactly(text[..text.size - 1], percentage))
}

// A percentage is never rounded, so 99.99999999999999999% isn't fully on.
fn parse_percentage(number: Str) -> State? {
  claim (result == :on) == spells_exactly(number, 100)
  claim (result == :off) == spells_exactly(number, 0)

  (whole_digits, fraction) = number.cut('.')
  whole = try whole_digits.parse_digits(10)
  digits = fraction else "0"
  if digits.is_empty() or not digits.bytes.all(digit => digit.is_digit()) { return none }

  is_whole = digits.bytes.all(digit => digit == '0')
  if is_whole and whole == 0 { return :off }
  if is_whole and whole == 100 { return :on }
  if whole < 100 { :partial } else { none }
}

fn parse_state(cell: Str) -> State? {
  claim (result == :on) == says(cell, "on", 100)
  claim (result == :off) == says(cell, "off", 0)

  word = cell.trim().lower_ascii()
  if word.strip_suffix("%") is some(number) { return parse_percentage(number) }
  State.from_name(word)
}

// A row of the CSV file. Its first cell is the flag's name, and the others are its states.
type Row { line: Int, cells: List<Text> }

// The value that the row's cells give to everyone, if there is one.
spec fn stated_value(row: Row) -> Bool? {
  if every at in 1..row.cells.size { says(row.cells[at], "on", 100) } { return true }
  if every at in 1..row.cells.size { says(row.cells[at], "off", 0) } { return false }
  none
}

spec fn is_row_for(row: Row, name: Str) -> Bool {
  row.cells.size > 0 and row.cells[0].trim() == name
}

fn parse_flag(header: [Text], row: Row) -> Flag {
  require header.size > 1
  claim if succeeds {
    row.cells.size == header.size and result.settled_value() == stated_value(row)
  }

  Row { line, cells } = row
  if cells.size != header.size {
    fail InvalidRegister { line, reason: "expected {header.size} cells, but found {cells.size}" }
  }

  var states = List<State>()
  for column in 1..cells.size {
    invariant states.size == column - 1
    invariant every at in 1..column { (states[at - 1] == :on) == says(cells[at], "on", 100) }
    invariant every at in 1..column { (states[at - 1] == :off) == says(cells[at], "off", 0) }

    state = parse_state(cells[column]) else fail InvalidRegister {
      line,
      reason: "the state for {header[column].trim()} is \"{cells[column].trim()}\", "
        + "but has to be on, off, partial or a percentage",
    }

    states.push(state)
  }

  Flag { line, states }
}

fn register_of(header: [Text], rows: [Row]) -> Register {
  require header.size > 1

  // The register has just the rows' flags, and each row has a cell for every environment.
  claim if succeeds {
    every name: Text {
      result.flags.has(name) == any row in rows { is_row_for(row, name) }
    }
  }

  // A flag is settled exactly if all its cells say on or 100%, or all say off or 0%.
  claim if succeeds {
    every row in rows {
      row.cells.size == header.size
        and result.settled_value(row.cells[0].trim()) == stated_value(row)
    }
  }

  var flags = Map<Text, Flag>()
  for index, row in rows {
    invariant every key: Text {
      flags.has(key) == any done in rows[..index] { is_row_for(done, key) }
    }

    invariant every done in rows[..index] {
      done.cells.size == header.size
        and flags.get(done.cells[0].trim()) is some(read_flag)
        and read_flag.settled_value() == stated_value(done)
    }

    line = row.line
    flag = parse_flag(header, row)
    name = row.cells[0].trim()
    if name.is_empty() {
      fail InvalidRegister { line, reason: "the flag has no name" }
    }

    if flags.get(name) is some(earlier) {
      fail InvalidRegister { line, reason: "\"{name}\" is already on line {earlier.line}" }
    }

    flags[name] = flag
  }

  Register { flags }
}

fn read_rows(edit reader: csv.Reader) -> Register {
  // Without this test, a register that lacks a header would silently lose its first flag.
  if not (reader.next() and reader.row.size > 1 and reader.row[0].trim().lower_ascii() == "flag") {
    fail InvalidRegister {
      line: reader.line,
      reason: "expected a header such as flag,staging,production",
    }
  }

  header = copy reader.row
  var rows = List<Row>()
  while reader.next() { rows.push(Row { line: reader.line, cells: reader.row }) }
  register_of(header, rows)
}

pub fn parse(text: Str) -> Register {
  var reader = csv.reader(text, ',')
  read_rows(edit reader) catch csv.ParseError(e) {
    fail InvalidRegister { line: e.line, reason: "{e.kind.message()}" }
  }
}

// Lists the flags that are ready for retirement, in the register's order.
pub fn Register.settled_names(self) -> List<Text> {
  claim every name: Text { result.has(name) == (@settled_value(name) is not none) }

  @flags.keys().filter(name => @settled_value(name) is not none)
}
