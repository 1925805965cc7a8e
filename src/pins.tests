import ./helpers { send, send_all, state_after }

test "a pin takes its figure's present total, and only the same three words remove it" {
  var state = state_after(["ADD uk rent", "SET * * year 1200"])
  expect send(edit state, "PINS") == "PINS 2 0"
  expect send(edit state, "PIN uk * q1") == "OK 3"
  expect send(edit state, "PIN uk * q1") == "OK 3 unchanged"
  for figure in ["* * q1", "uk rent q1", "uk * year", "uk * jan"] {
    expect send(edit state, "UNPIN {figure}") == "OK 3 unchanged"
  }

  expect send(edit state, "PINS") == "PINS 3 1\nPIN uk * q1 300.00"
  expect send(edit state, "UNPIN uk * q1") == "OK 4"
  expect send(edit state, "PINS") == "PINS 4 0"
}

test "pins are listed in byte order" {
  var state = state_after(["ADD a/x t", "ADD a-b t"])
  figures = [
    "* * year", "a * apr", "a * jan", "a * q1", "a * sep", "a t apr", "a-b * q1", "a/x t apr",
  ]
  for _, figure in reverse figures { send_all(edit state, ["PIN {figure}"]) }

  listed = send(edit state, "PINS")
  expect listed == "PINS 10 8{figures.map(figure => "\nPIN {figure} 0.00").join("")}"
  expect listed.lines()[1..].is_sorted()
}

test "pins have to nest by their names, whatever lines there are" {
  var state = state_after(["ADD emea/uk t/air", "ADD emea-hq t/air", "PIN emea t q1"])
  for figure in ["* t/air q1", "* t jan", "emea * mar", "emea/uk t year", "emea/uk * q1"] {
    expect send(edit state, "PIN {figure}") == "ERR overlaps"
  }

  allowed = each("* * year", "emea t year", "emea/uk t/air mar", "* t/air apr", "emea-hq * jan")
  expect send(edit state, "PIN {allowed}") == "OK 4"
}

test "there can be 1,000 pins, and a pin that overlaps is told so first" {
  set_time_limit(120s)
  departments = List.filled_by(100, n => "d{n.zero_pad(2)}".pad_end(128, 'x'))
  periods = ["apr", "aug", "feb", "jan", "jul", "jun", "mar", "may", "oct", "sep"]
  figures = departments.flat_map(name => periods.map(period => "{name} * {period}"))
  var state = state_after([])
  for name in departments { send_all(edit state, ["ADD {name} rent"]) }
  for figure in figures { send_all(edit state, ["PIN {figure}"]) }

  expect send(edit state, "PIN * pay jan") == "ERR missing"
  expect send(edit state, "PIN * rent jan") == "ERR overlaps"
  expect send(edit state, "PIN * * dec") == "ERR full"
  expect send(edit state, "PIN {figures[0]}") == "OK 1100 unchanged"
  expect send(edit state, "PINS")
    == "PINS 1100 1000{figures.map(figure => "\nPIN {figure} 0.00").join("")}"
  send_all(edit state, ["UNPIN {figures[0]}", "PIN * * dec"])
}

test "a pin's last line can't be removed, though its others can" {
  var state = state_after(["ADD de rent", "ADD uk pay", "ADD uk rent", "ADD us pay"])
  send_all(edit state, ["PIN * * year", "PIN uk * jan", "PIN * rent feb", "REMOVE uk rent"])
  for line in ["de rent", "uk pay"] { expect send(edit state, "REMOVE {line}") == "ERR in_use" }

  send_all(edit state, ["REMOVE us pay", "UNPIN uk * jan", "REMOVE uk pay", "UNPIN * rent feb"])
  expect send(edit state, "REMOVE de rent") == "ERR in_use"
  send_all(edit state, ["ADD fr pay", "REMOVE de rent"])
}
