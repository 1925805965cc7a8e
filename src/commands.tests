import ./helpers { advance, amounts, send, send_all, state_after, summary_of }

test "a department or an expense is either a group or has lines, and never both" {
  var state = state_after(["ADD emea/uk travel/air"])
  for line in ["emea rent", "emea/uk/north rent", "apac travel", "apac travel/air/long"] {
    expect send(edit state, "ADD {line}") == "ERR nested"
  }

  expect send(edit state, "ADD emea/uk travel/air") == "ERR exists"
  expect send(edit state, "ADD emea/u travel/a") == "OK 2"
  expect send(edit state, "ADD emea/ukraine travel/airport") == "OK 3"
  expect send(edit state, "ADD emea/uk travel/airport") == "OK 4"
}

test "a malformed request is told why" {
  var state = State.new()
  for (request, reason) in [
    ("add uk rent", "unknown"),
    ("ADD uk", "args"),
    ("ADD UK rent", "bad"),
    ("ADD uk *", "bad"),
    ("MOVE", "args"),
    ("MOVE UK", "args"),
    ("MOVE uk gb de", "args"),
    ("MOVE * gb", "bad"),
    ("MOVE uk *", "bad"),
    ("MOVE uk gb/", "bad"),
    ("MOVE uk uk", "missing"),
    ("SET * * year", "args"),
    ("SET * * year -1", "bad"),
    ("SET * * year 1e3", "bad"),
    ("SET * * year 1,000", "bad"),
    ("SET * * year 60.000", "bad"),
    ("SET * * year .", "bad"),
    ("SET * * year 1000000000000000", "bad"),
    ("SET * * year 1", "missing"),
    ("HOLD * *", "args"),
    ("RELEASE * * year", "missing"),
    ("PIN * *", "args"),
    ("PIN * * march", "bad"),
    ("PIN * * year", "missing"),
    ("PIN * * year 1 2", "args"),
    ("PIN * * year -1", "bad"),
    ("PIN * * year 1", "missing"),
    ("UNPIN * * year 1", "args"),
    ("UNPIN * * year", "missing"),
    ("PINS *", "args"),
    ("TABLE * *", "args"),
    ("TABLE * * year department expense month", "args"),
    ("TABLE * * march", "bad"),
    ("TABLE uk/* * year", "bad"),
    ("TABLE * * year week", "bad"),
  ] {
    expect send(edit state, request) == "ERR {reason}"
  }
}

// The year comes to 1,200 for apac, 2,400 for emea/de and 7,200 for emea/uk, evenly by month.
fn sample() -> State {
  state_after([
    "ADD apac travel",
    "ADD emea/de travel",
    "ADD emea/uk rent",
    "ADD emea/uk travel",
    "SET * travel year 3600",
    "SET emea/de travel year 2400",
    "SET emea/uk rent year 6000",
  ])
}

test "cutting a region's year spreads to its departments, expenses and months, and nowhere else" {
  var state = sample()
  expect send(edit state, "SET emea * year 4800") == "OK 8"
  expect amounts(state, "* * year department") == "6000.00 1200.00 4800.00"
  expect amounts(state, "emea * year department") == "4800.00 1200.00 3600.00"
  expect amounts(state, "emea/uk * mar expense") == "300.00 250.00 50.00"
}

test "setting a month or a quarter leaves the other months alone" {
  var state = sample()
  expect send(edit state, "SET apac travel may 200.5") == "OK 8"
  expect send(edit state, "SET apac travel q2 801") == "OK 9"
  expect amounts(state, "apac * q2 month") == "801.00 200.00 401.00 200.00"
  expect amounts(state, "apac * year quarter") == "1701.00 300.00 801.00 300.00 300.00"
}

test "setting a total to its current value isn't an edit" {
  var state = sample()
  expect send(edit state, "SET emea * year 9600.00") == "OK 7 unchanged"
}

test "the whole budget can reach its limit, but not pass it" {
  var state = sample()
  expect send(edit state, "SET * * year 999999999999999.99") == "OK 8"
  expect send(edit state, "ADD hq rent") == "OK 9"
  expect send(edit state, "SET hq rent jan 0.01") == "ERR too_large"
  expect send(edit state, "SET * * year 999999999999999.99") == "OK 9 unchanged"
  expect amounts(state, "* * year") == "999999999999999.99"
}

test "a held figure stays put, and the rest absorb the cut" {
  var state = sample()
  expect send(edit state, "HOLD emea rent year") == "OK 8"
  expect send(edit state, "HOLD emea/uk rent q1") == "OK 8 unchanged"
  expect send(edit state, "SET emea * year 7800") == "OK 9"
  expect amounts(state, "emea * year expense") == "7800.00 6000.00 1800.00"

  expect send(edit state, "SET emea * year 5999.99") == "ERR below_held"
  expect send(edit state, "SET emea * year 6000") == "OK 10"
  expect amounts(state, "emea * year expense") == "6000.00 6000.00 0.00"
}

test "a held figure can't be set directly until it's released" {
  var state = sample()
  expect send(edit state, "HOLD apac travel q1") == "OK 8"
  expect send(edit state, "SET apac travel mar 101") == "ERR held"
  expect send(edit state, "SET apac travel mar 100") == "OK 8 unchanged"
  expect send(edit state, "RELEASE apac * mar") == "OK 9"
  expect send(edit state, "SET apac travel q1 301") == "OK 10"
  expect amounts(state, "apac * q1 month") == "301.00 100.00 100.00 101.00"
}

test "a line that's added under a held total is free" {
  var state = state_after(["ADD uk rent", "HOLD uk * year", "ADD uk pay", "SET uk * year 12"])
  expect amounts(state, "uk * year expense") == "12.00 12.00 0.00"
}

test "a line can be removed only while it's zero and free" {
  var state = state_after(["ADD uk rent", "SET uk rent dec 0.01"])
  expect send(edit state, "REMOVE uk rent") == "ERR in_use"
  expect send(edit state, "SET uk rent year 0") == "OK 3"
  expect send(edit state, "HOLD uk rent jun") == "OK 4"
  expect send(edit state, "REMOVE uk rent") == "ERR in_use"
  expect send(edit state, "RELEASE uk rent year") == "OK 5"
  expect send(edit state, "REMOVE uk rent") == "OK 6"
  expect send(edit state, "REMOVE uk rent") == "ERR missing"

  // Its names can now be used for groups.
  expect send(edit state, "ADD uk/north rent/office") == "OK 7"
}

// ## Equal departments get equal shares

// Expects a table to have `count` parts, none of which is more than `slack` from `cents`.
fn expect_parts(state: State, view: Str, count: Int, cents: Int, slack: Int = 0) {
  parts = amounts(state, view).words().map(amount => amount.replace(".", "").to_int())
  expect parts.size == 1 + count
  for part in parts[1..] {
    expect part is some(found) and (found - cents).abs() <= slack
  }
}

test "three equal departments get a third each, and one line's odd cents go to its first months" {
  var state = state_after(["ADD a t", "ADD b t", "ADD c t", "SET * * year 3000"])
  expect amounts(state, "* * year department") == "3000.00 1000.00 1000.00 1000.00"
  expect state.lines.all().values().all(line => line.months.all(d => d.cents is 83_33 | 83_34))

  before = state.lines.all().values()
  expect send(edit state, "SET * * year 3000") == "OK 4 unchanged"
  expect state.lines.all().values() == before

  send_all(edit state, ["SET * * year 0", "SET a t year 100"])
  expect amounts(state, "a t year month") == "100.00{" 8.34".repeat(4)}{" 8.33".repeat(8)}"
  send_all(edit state, ["SET * * year 0", "REMOVE a t", "REMOVE b t", "REMOVE c t"])
}

// Each region has twenty departments, and each of those has ten expenses.
fn ten_regions() -> State {
  var state = State.new()
  for n in 0..2_000 {
    send_all(edit state, ["ADD r{n / 200}/d{n / 10 % 20} e{n % 10}"])
  }

  state
}

test "equal regions share a new total equally, and no month or expense collects the odd cents" {
  var state = ten_regions()
  send_all(edit state, ["SET * * year 10000000"])
  expect_parts(state, "* * year department", 10, 1_000_000_00)
  for region in 0..10 {
    expect_parts(state, "r{region} * year department", 20, 50_000_00)
  }

  expect_parts(state, "* * year expense", 10, 1_000_000_00, slack: 5)
  expect_parts(state, "* * year month", 12, 833_333_33, slack: 5)
}

test "equal regions share a cut equally, passing over one that's held" {
  var state = ten_regions()
  send_all(edit state, ["SET * * year 2400000", "HOLD r0 * year", "SET * * year 2040000"])
  held = state.lines.all().with_prefix("r0/").values()
  expect held.size == 200
  expect held.all(line => line.months.all(d => d.cents == 100_00 and d.is_held))
  for region in 1..10 {
    expect amounts(state, "r{region} * year department") == "200000.00{" 10000.00".repeat(20)}"
  }

  expect_parts(state, "* * year expense", 10, 204_000_00, slack: 5)
  expect_parts(state, "* * year month", 12, 170_000_00, slack: 5)
}

test "a raise of less than a cent a line reaches every department, and a watcher sees that" {
  var state = ten_regions()
  send_all(edit state, ["SET * * year 2400000"])
  var watched = summary_of(state, "* * year department")
  send_all(edit state, ["SET * * year 2400006"])

  regions = List.filled_by(10, region => "CELL r{region} * year 240000.60 free\n").join("")
  expect advance(edit watched, state)
    == "CHANGED 2002 ann 11\nCELL * * year 2400006.00 free\n{regions}"
  expect watched.revision == state.revision
  for region in 0..10 {
    expect_parts(state, "r{region} * year department", 20, 12_000_03)
  }

  expect_parts(state, "* * year expense", 10, 240_000_60, slack: 5)
  expect_parts(state, "* * year month", 12, 200_000_50, slack: 5)
}

test "equal regions share one expense's quarter equally" {
  var state = ten_regions()
  send_all(edit state, ["SET * e3 q2 1000"])
  expect_parts(state, "* e3 q2 department", 10, 100_00)
  for region in 0..10 { expect_parts(state, "r{region} e3 q2 department", 20, 5_00) }
  expect_parts(state, "* * q2 month", 3, 333_33, slack: 5)
  expect amounts(state, "* e3 q2") == "1000.00" and amounts(state, "* * year") == "1000.00"
}

// This is README.md's example of a total that isn't guaranteed.
test "an expense can collect odd cents even where every department has it" {
  var state = State.new()
  for n in 0..1_000 { send_all(edit state, ["ADD d{n} rent", "ADD d{n} travel"]) }
  send_all(edit state, ["SET * * year 1000010"])
  expect amounts(state, "* * year expense") == "1000010.00 500005.00 500005.00"

  send_all(edit state, ["SET * * year 500005"])
  expect amounts(state, "* * year expense") == "500005.00 250005.00 250000.00"
}
