import ./helpers { advance, amounts, listing_of, send, send_all, state_after, summary_of }
import ./state { State }

// Before these requests, every detail is 100.00 and the revision is 5.
fn sample_after(requests: [Str]) -> State {
  var state = state_after([
    "ADD emea/de travel",
    "ADD emea/uk rent",
    "ADD emea/uk travel",
    "ADD us/ny travel",
    "SET * * year 4800",
  ])
  send_all(edit state, requests)
  state
}

fn expect_refusal(edit state: State, request: Str, reason: Str) {
  before = (state.revision, state.lines.all().to_list(), send(edit state, "PINS"))
  expect send(edit state, request) == "ERR {reason}"
  expect (state.revision, state.lines.all().to_list(), send(edit state, "PINS")) == before
}

test "a moved department keeps its amounts and holds, and counts toward its new groups" {
  var state = sample_after(["SET emea/uk travel mar 700", "HOLD emea/uk rent q1"])
  before = send(edit state, "TABLE emea/uk * year expense month")
  expect send(edit state, "MOVE emea/uk us/uk") == "OK 8"
  expect send(edit state, "TABLE us/uk * year expense month")
    == before.replace("emea/", "us/").replace("TABLE 7", "TABLE 8")
  expect amounts(state, "* * year department") == "5400.00 1200.00 4200.00"
  expect send(edit state, "SET us/uk rent jan 1") == "ERR held"

  expect send(edit state, "TABLE emea/uk * year") == "TABLE 8 0"
  expect send(edit state, "ADD {each("emea/uk", "emea/uk/north")} rent") == "OK 9"
}

test "a move leaves alone the departments whose names only begin the same way" {
  var state = state_after(["ADD a t", "ADD a-b t", "ADD a0 t", "ADD ab/c t", "ADD b-a t"])
  expect send(edit state, "MOVE a b") == "OK 6"
  expect state.lines.all().keys().map(key => key.0) == ["a-b", "a0", "ab/c", "b", "b-a"]
}

test "a move is refused for the first reason that applies, and then changes nothing" {
  var state = sample_after([])
  for (names, reason) in [
    ("emea europe", "missing"),
    ("emea emea", "missing"),
    ("emea/u us/ny", "missing"),
    ("emea/uk emea/de", "exists"),
    ("emea/uk emea", "nested"),
    ("emea/de emea", "nested"),
    ("emea/uk us", "nested"),
    ("emea/uk us/ny/uk/north", "nested"),
  ] {
    expect_refusal(edit state, "MOVE {names}", reason)
  }

  expect send(edit state, "MOVE emea/uk emea/uk") == "OK 5 unchanged"
}

test "a department can move below its own name, or above it if it's alone there" {
  var state = sample_after(["MOVE us/ny us/ny/sales/east", "MOVE us/ny/sales/east us"])
  expect send(edit state, "TABLE us * year department") == "TABLE 7 1\nCELL us * year 1200.00 free"
}

test "a watcher hears of a move once, and only if its table changes" {
  var state = sample_after([])
  (view, news) = each(
    ("* * year department expense", ""),
    ("emea/uk rent jan", "CHANGED 6 bo 1\nGONE emea/uk rent jan\n"),
    ("emea/gb rent jan", "CHANGED 6 bo 1\nCELL emea/gb rent jan 100.00 free\n"),
    (
      "emea * jan department",
      "CHANGED 6 bo 2\nCELL emea/gb * jan 200.00 free\nGONE emea/uk * jan\n",
    ),
  )
  var summary = summary_of(state, view)
  expect send(edit state, "MOVE emea/uk emea/gb", editor: "bo") == "OK 6"
  expect (advance(edit summary, state) else "") == news
  expect listing_of(summary) == listing_of(summary_of(state, view))
}
