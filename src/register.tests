fn settled(states: Str) -> Bool? {
  parse("flag,staging,production\nx,{states}").settled_value("x")
}

test "a flag is settled only if it's fully on or fully off everywhere" {
  expect settled(each("on,on", "100%,ON", " on , 100.00% ")) == true
  expect settled(each("off,off", "0%,Off", "0.0%,off")) == false
  expect settled(each("on,off", "off,on", "on,partial", "50%,50%", "on,99%", "off,1%")) is none
}

test "a percentage is never rounded" {
  expect settled(each("on,99.99999999999999999999%", "off,0.00000000000000000001%")) is none
}

test "a flag that isn't in the register isn't settled" {
  expect parse("flag,production\nx,on").settled_value(each("y", "X", "")) is none
}

test "a state that can't be read is refused" {
  cell = each("", "yes", "1", "50", "101%", "100.1%", "-1%", "%", "1.%", ".5%", "1.x%", "1e2%")
  expect settled("on,{cell}") fails InvalidRegister { line: 2, .. }
}

test "a damaged register is refused, with its line" {
  expect parse(each("", "flag\nx", "x,on\ny,on")) fails InvalidRegister { line: 1, .. }
  row = each("x,off", "y", "y,on,on", " ,on", "\"y,on")
  expect parse("flag,production\nx,on\n\n{row}") fails InvalidRegister { line: 4, .. }
}

test "a spreadsheet's export is read" {
  expect parse("\u{feff}Flag,production\r\n\"a,b\",on\r\n").settled_value("a,b") == true
}

fn is_kept(name: Str, patterns: [KeepPattern]) -> Bool {
  var register = parse("flag,production\n\"{name}\",off")
  register.keep(patterns)
  register.flags[name].is_permanent
}

test "a pattern is a whole name, or the start of one and a star" {
  expect is_kept("ops-é", [each("ops-é", "ops-é*", "ops-*", "o*", "*")])
  expect not is_kept("ops-é", [each("ops-", "ops-éa", "ops-éa*", "Ops-*", "ps-*", "ops-?", " *")])
  expect is_kept("a, b", ["c", "a, b", "d*"])
  expect not is_kept("a", [])
}

test "a permanent flag is neither settled nor steady" {
  var register = parse("flag,staging,production\nx,{each("on,on", "off,off", "on,off")}")
  expect register.is_steady("x")
  register.keep(["x"])
  expect register.settled_value("x") is none and not register.is_steady("x")
}
