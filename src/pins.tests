import ./helpers { amounts, sample_after, send, send_all, state_after }

test "a pin takes its figure's present total, and only the same three words remove it" {
  var state = state_after(["ADD uk rent", "SET * * year 1200"])
  expect send(edit state, "PINS") == "PINS 2 0"
  expect send(edit state, "PIN uk * q1") == "OK 3"
  expect send(edit state, "PIN uk * q1") == "OK 3 unchanged"
  for figure in ["* * q1", "uk rent q1", "uk * year", "uk * jan"] {
    expect send(edit state, "UNPIN {figure}") == "OK 3 unchanged"
  }

  expect send(edit state, "PINS") == "PINS 3 1\nPIN uk * q1 300.00"
  expect send(edit state, "UNPIN uk * q1") == "OK 4"
  expect send(edit state, "PINS") == "PINS 4 0"
}

test "pins are listed in byte order" {
  var state = state_after(["ADD a/x t", "ADD a-b t"])
  figures = [
    "* * year", "a * apr", "a * jan", "a * q1", "a * sep", "a t apr", "a-b * q1", "a/x t apr",
  ]
  for _, figure in reverse figures { send_all(edit state, ["PIN {figure}"]) }

  listed = send(edit state, "PINS")
  expect listed == "PINS 10 8{figures.map(figure => "\nPIN {figure} 0.00").join("")}"
  expect listed.lines()[1..].is_sorted()
}

test "pins have to nest by their names, whatever lines there are" {
  var state = state_after(["ADD emea/uk t/air", "ADD emea-hq t/air", "PIN emea t q1"])
  for figure in ["* t/air q1", "* t jan", "emea * mar", "emea/uk t year", "emea/uk * q1"] {
    expect send(edit state, "PIN {figure}") == "ERR overlaps"
  }

  allowed = each("* * year", "emea t year", "emea/uk t/air mar", "* t/air apr", "emea-hq * jan")
  expect send(edit state, "PIN {allowed}") == "OK 4"
}

test "there can be 1,000 pins, and a pin that overlaps is told so first" {
  set_time_limit(120s)
  departments = List.filled_by(100, n => "d{n.zero_pad(2)}".pad_end(128, 'x'))
  periods = ["apr", "aug", "feb", "jan", "jul", "jun", "mar", "may", "oct", "sep"]
  figures = departments.flat_map(name => periods.map(period => "{name} * {period}"))
  var state = state_after([])
  for name in departments { send_all(edit state, ["ADD {name} rent"]) }
  for figure in figures { send_all(edit state, ["PIN {figure}"]) }

  expect send(edit state, "PIN * pay jan") == "ERR missing"
  expect send(edit state, "PIN * rent jan") == "ERR overlaps"
  expect send(edit state, "PIN * * dec") == "ERR full"
  expect send(edit state, "PIN * * jan 1") == "ERR full"
  expect send(edit state, "PIN {figures[0]}") == "OK 1100 unchanged"
  expect send(edit state, "PINS")
    == "PINS 1100 1000{figures.map(figure => "\nPIN {figure} 0.00").join("")}"
  send_all(edit state, ["UNPIN {figures[0]}", "PIN * * dec"])
}

test "a pin's last line can't be removed, though its others can" {
  var state = state_after(["ADD de rent", "ADD uk pay", "ADD uk rent", "ADD us pay"])
  send_all(edit state, ["PIN * * year", "PIN uk * jan", "PIN * rent feb", "REMOVE uk rent"])
  for line in ["de rent", "uk pay"] { expect send(edit state, "REMOVE {line}") == "ERR in_use" }

  send_all(edit state, ["REMOVE us pay", "UNPIN uk * jan", "REMOVE uk pay", "UNPIN * rent feb"])
  expect send(edit state, "REMOVE de rent") == "ERR in_use"
  send_all(edit state, ["ADD fr pay", "REMOVE de rent"])
}

test "a SET passes over the pins that are inside its figure or cross it, and holds nothing" {
  var state = sample_after(["PIN emea * year", "SET * * year 6000", "SET * travel mar 250"])
  expect amounts(state, "emea * year month") == "3600.00{" 300.00".repeat(12)}"
  expect amounts(state, "us * q1 month") == "450.00 200.00 200.00 50.00"
  expect send(edit state, "TABLE * * year") == "TABLE 8 1\nCELL * * year 5850.00 free"
}

test "only real holds count for held and below_held, which come before pinned" {
  var state = sample_after(["PIN emea * year", "HOLD us * year", "HOLD * rent year"])
  expect send(edit state, "SET * rent jan 1") == "ERR held"
  expect send(edit state, "SET * * jan 199.99") == "ERR below_held"
  expect send(edit state, "SET * * jan {each("200", "399.99", "400.01")}") == "ERR pinned"
  expect send(edit state, "SET * * jan 400") == "OK 8 unchanged"
}

test "the details that a SET can move share evenly if they're all zero, whatever is pinned" {
  state = sample_after(["SET us * year 0", "PIN emea * year", "SET * * q1 930"])
  expect amounts(state, "us * q1 month") == "30.00 10.00 10.00 10.00"
}

test "the innermost pin makes up for a SET inside it, and no other helps it" {
  var state = sample_after(["PIN * * year", "PIN emea/de * q1", "PIN emea * year"])
  expect send(edit state, "SET emea/de travel jan 300.01") == "ERR pinned"
  expect send(edit state, "SET emea/de travel jan 250") == "OK 9"
  expect amounts(state, "emea/de * year month") == "1200.00 250.00 25.00 25.00{" 100.00".repeat(9)}"

  expect send(edit state, "SET emea/uk * year 1500") == "OK 10"
  expect amounts(state, "emea/de * year month") == "2100.00 250.00 25.00 25.00{" 200.00".repeat(9)}"
  expect amounts(state, "* * year department") == "4800.00 3600.00 1200.00"
}

test "SET can't change a pinned total, by its own name or by another with the same details" {
  var state = sample_after(["PIN us/ny * year"])
  figure = each("us/ny * year", "us * year", "us/ny travel year", "us travel year")
  expect send(edit state, "SET {figure} {each("1199.99", "1200.01")}") == "ERR pinned"
  expect send(edit state, "SET {figure} 1200") == "OK 6 unchanged"
}

test "a pin whose other details are held refuses a SET inside it as pinned" {
  var state = sample_after(["PIN us * q1", "HOLD us * feb", "HOLD us * mar"])
  expect send(edit state, "SET us * jan {each(99, 101)}") == "ERR pinned"
  send_all(edit state, ["RELEASE * * year", "SET us * jan 0"])
  expect amounts(state, "us * q1 month") == "300.00 0.00 150.00 150.00"
}

test "too_large comes last, and is judged once both steps are done" {
  largest = "999999999999999.99"
  var state = state_after(["ADD a t", "ADD b t", "SET a t jan {largest}", "PIN a * year"])
  expect send(edit state, "SET a t feb {largest}") == "OK 5"
  expect amounts(state, "a t q1 month") == "{largest} 0.00 {largest} 0.00"
  expect send(edit state, "SET a t q1 0") == "OK 6"
  expect amounts(state, "* * year") == largest

  expect send(edit state, "SET b t jan 1") == "ERR too_large"
  send_all(edit state, ["PIN b * year"])
  expect send(edit state, "SET b t jan 1") == "ERR pinned"
}

test "PIN with an amount ignores its own pin, and keeps to those that enclose it or are inside it" {
  var state = sample_after(["PIN * * year", "PIN emea/de * year"])
  expect send(edit state, "PIN emea * year 2400") == "OK 8"
  expect send(edit state, "PIN emea * year 1800") == "OK 9"
  expect send(edit state, "PIN emea * year 1800") == "OK 9 unchanged"
  expect amounts(state, "* * year department") == "4800.00 1800.00 3000.00"
  expect amounts(state, "emea * year department") == "1800.00 1200.00 600.00"
  expect send(edit state, "PIN us * year 3000") == "OK 10"
}

test "a PIN whose amount is refused makes no pin, and alters none" {
  var state = sample_after(["PIN emea * year", "PIN emea/de * year", "HOLD * rent year"])
  before = send(edit state, "PINS")
  (request, reason) = each(
    ("* rent year 1", "overlaps"),
    ("emea/uk rent year 1", "held"),
    ("emea * year 1199.99", "below_held"),
    ("emea * year 2399.99", "pinned"),
    ("emea/uk * year 1300", "pinned"),
    ("emea * year 999999999999999.99", "too_large"),
    ("us * year 999999999999999.99", "too_large"),
  )
  expect send(edit state, "PIN {request}") == "ERR {reason}"
  expect send(edit state, "PINS") == before
}
