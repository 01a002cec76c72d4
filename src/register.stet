// The register: a CSV file that gives each flag's state in every environment.
import csv

pub type State = on | off | partial

pub data Flag { line: Int, states: List<State> } where states.size > 0

pub data Register { flags: Map<Text, Flag> }

pub data InvalidRegister { line: Int, reason: Text }

// Returns the answer that the flag gives to everyone, or none if it isn't settled.
pub fn Flag.settled_value(self) -> Bool? {
  claim (result == true) == every state in @states { state == :on }
  claim (result == false) == every state in @states { state == :off }

  if @states.all(state => state == :on) { return true }
  if @states.all(state => state == :off) { return false }
  none
}

pub fn Register.settled_value(self, name: Str) -> Bool? {
  claim result == if @flags.get(name) is some(flag) { flag.settled_value() } else { none }

  // Nobody, in any environment, gets the other answer, and nothing is assumed of an unknown flag.
  claim if result is some(value) {
    @flags.has(name)
      and every state in @flags[name].states { state != :partial and (state == :on) == value }
  }

  (try @flags.get(name)).settled_value()
}

// Says whether everyone in an environment gets the same answer, so that a change of user can't
// change it.
pub fn Register.is_steady(self, name: Str) -> Bool {
  claim result == (@flags.has(name) and every state in @flags[name].states { state != :partial })

  @flags.get(name) is some(flag) and not flag.states.has(:partial)
}

// A percentage is never rounded, so 99.99999999999999999% isn't fully on.
fn parse_percentage(number: Str) -> State? {
  (whole_digits, fraction) = number.cut('.')
  whole = try whole_digits.parse_digits(10)
  digits = fraction else "0"
  if digits.is_empty() or not digits.bytes.all(digit => digit.is_digit()) { return none }

  is_whole = digits.bytes.all(digit => digit == '0')
  if is_whole and whole == 0 { return :off }
  if is_whole and whole == 100 { return :on }
  if whole < 100 { :partial } else { none }
}

fn parse_state(cell: Str) -> State? {
  word = cell.trim().lower_ascii()
  if word.strip_suffix("%") is some(number) { return parse_percentage(number) }
  State.from_name(word)
}

fn parse_flag(header: [Text], row: [Text], line: Int) -> Flag {
  if row.size != header.size {
    fail InvalidRegister { line, reason: "expected {header.size} cells, but found {row.size}" }
  }

  var states = List<State>()
  for column in 1..row.size {
    state = parse_state(row[column]) else fail InvalidRegister {
      line,
      reason: "the state for {header[column].trim()} is \"{row[column].trim()}\", "
        + "but has to be on, off, partial or a percentage",
    }

    states.push(state)
  }

  Flag { line, states }
}

fn read_rows(edit reader: csv.Reader) -> Register {
  // Without this test, a register that lacks a header would silently lose its first flag.
  if not (reader.next() and reader.row.size > 1 and reader.row[0].trim().lower_ascii() == "flag") {
    fail InvalidRegister {
      line: reader.line,
      reason: "expected a header such as flag,staging,production",
    }
  }

  header = copy reader.row
  var flags = Map<Text, Flag>()
  while reader.next() {
    line = reader.line
    flag = parse_flag(header, reader.row, line)
    name = reader.row[0].trim()
    if name.is_empty() {
      fail InvalidRegister { line, reason: "the flag has no name" }
    }

    if flags.get(name) is some(earlier) {
      fail InvalidRegister { line, reason: "\"{name}\" is already on line {earlier.line}" }
    }

    flags[name] = flag
  }

  Register { flags }
}

pub fn parse(text: Str) -> Register {
  var reader = csv.reader(text, ',')
  read_rows(edit reader) catch csv.ParseError(e) {
    fail InvalidRegister { line: e.line, reason: "{e.kind.message()}" }
  }
}

// Lists the flags that are ready for retirement, in the register's order.
pub fn Register.settled_names(self) -> List<Text> {
  claim every name: Text { result.has(name) == (@settled_value(name) is not none) }

  @flags.keys().filter(name => @settled_value(name) is not none)
}
