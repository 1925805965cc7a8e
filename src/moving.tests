import ./helpers {
  advance, amounts, listing_of, sample_after, send, send_all, state_after, summary_of,
}
import ./state { State }

fn expect_refusal(edit state: State, request: Str, reason: Str) {
  before = (state.revision, state.lines.all().to_list(), send(edit state, "PINS"))
  expect send(edit state, request) == "ERR {reason}"
  expect (state.revision, state.lines.all().to_list(), send(edit state, "PINS")) == before
}

test "a moved department keeps its amounts and holds, and counts toward its new groups" {
  var state = sample_after(["SET emea/uk travel mar 700", "HOLD emea/uk rent q1"])
  before = send(edit state, "TABLE emea/uk * year expense month")
  expect send(edit state, "MOVE emea/uk us/uk") == "OK 8"
  expect send(edit state, "TABLE us/uk * year expense month")
    == before.replace("emea/", "us/").replace("TABLE 7", "TABLE 8")
  expect amounts(state, "* * year department") == "5400.00 1200.00 4200.00"
  expect send(edit state, "SET us/uk rent jan 1") == "ERR held"

  expect send(edit state, "TABLE emea/uk * year") == "TABLE 8 0"
  expect send(edit state, "ADD {each("emea/uk", "emea/uk/north")} rent") == "OK 9"
}

test "a move leaves alone the departments whose names only begin the same way" {
  var state = state_after(["ADD a t", "ADD a-b t", "ADD a0 t", "ADD ab/c t", "ADD b-a t"])
  expect send(edit state, "MOVE a b") == "OK 6"
  expect state.lines.all().keys().map(key => key.0) == ["a-b", "a0", "ab/c", "b", "b-a"]
}

test "a move is refused for the first reason that applies, and then changes nothing" {
  var state = sample_after([])
  for (names, reason) in [
    ("emea europe", "missing"),
    ("emea emea", "missing"),
    ("emea/u us/ny", "missing"),
    ("emea/uk emea/de", "exists"),
    ("emea/uk emea", "nested"),
    ("emea/de emea", "nested"),
    ("emea/uk us", "nested"),
    ("emea/uk us/ny/uk/north", "nested"),
  ] {
    expect_refusal(edit state, "MOVE {names}", reason)
  }

  expect send(edit state, "MOVE emea/uk emea/uk") == "OK 5 unchanged"
}

test "a department can move below its own name, or above it if it's alone there" {
  var state = sample_after(["MOVE us/ny us/ny/sales/east", "MOVE us/ny/sales/east us"])
  expect send(edit state, "TABLE us * year department") == "TABLE 7 1\nCELL us * year 1200.00 free"
}

test "a watcher hears of a move once, and only if its table changes" {
  var state = sample_after([])
  (view, news) = each(
    ("* * year department expense", ""),
    ("emea/uk rent jan", "CHANGED 6 bo 1\nGONE emea/uk rent jan\n"),
    ("emea/gb rent jan", "CHANGED 6 bo 1\nCELL emea/gb rent jan 100.00 free\n"),
    (
      "emea * jan department",
      "CHANGED 6 bo 2\nCELL emea/gb * jan 200.00 free\nGONE emea/uk * jan\n",
    ),
  )
  var summary = summary_of(state, view)
  expect send(edit state, "MOVE emea/uk emea/gb", editor: "bo") == "OK 6"
  expect (advance(edit summary, state) else "") == news
  expect listing_of(summary) == listing_of(summary_of(state, view))
}

// ## Pins

test "a move can't take money into or out of a pin, whether it's held or free" {
  figure = each("emea * year", "emea rent dec", "emea/uk * q1", "us * jan", "us travel q4")
  var state = sample_after(["PIN {figure}", each("HOLD * * year", "RELEASE * * year")])
  expect_refusal(edit state, "MOVE emea/uk us/uk", "pinned")
  expect_refusal(edit state, "MOVE emea/uk us/ny", "exists")
  expect_refusal(edit state, "MOVE emea/uk us", "nested")
  expect send(edit state, "MOVE emea/uk emea/uk") == "OK {state.revision} unchanged"
}

test "a department can move within the pins that it's under, and SET keeps to them afterward" {
  var state = sample_after(["PIN * * year", "PIN emea * year", "PIN emea/uk * q1", "PIN us * jan"])
  pinned = send(edit state, "PINS").lines()[1..].join("\n")
  send_all(edit state, ["MOVE emea/de emea/dach/de", "MOVE emea/uk emea/uk/sales"])
  expect send(edit state, "PINS") == "PINS 11 4\n{pinned}"

  send_all(edit state, ["SET emea/uk/sales rent q1 450"])
  expect amounts(state, "emea/uk * q1 expense") == "600.00 450.00 150.00"
  expect_refusal(edit state, "MOVE emea/uk/sales emea/gb", "pinned")
}

test "a department can enter or leave a pin in which it has nothing" {
  var state = sample_after(["SET emea/uk travel q1 0", "HOLD emea/uk * year"])
  send_all(edit state, ["PIN emea travel q1", "PIN us travel feb", "MOVE emea/uk us/uk"])
  expect amounts(state, "emea travel q1") == "300.00"
    and amounts(state, "us travel feb") == "100.00"

  send_all(edit state, ["RELEASE * * year", "SET us/uk travel mar 0.01"])
  expect_refusal(edit state, "MOVE us/uk emea/uk", "pinned")
}

test "a move can't take away a pin's last line, even where the pin is zero" {
  var state = sample_after(["SET emea/uk * year 0"])
  figure = each("emea/uk * year", "emea/uk travel jan", "emea rent q1")
  send_all(edit state, ["PIN {figure}"])
  expect_refusal(edit state, "MOVE emea/uk us/uk", "in_use")
  send_all(edit state, ["UNPIN {figure}", "MOVE emea/uk us/uk"])
}

test "a move that would change one pin and empty another is told pinned" {
  var state = sample_after(["SET emea/uk * jan 0", "PIN emea/uk * jan", "PIN us * feb"])
  expect_refusal(edit state, "MOVE emea/uk us/uk", "pinned")
}
