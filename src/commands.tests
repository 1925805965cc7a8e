import ./helpers { send, state_after }

test "a department or an expense is either a group or has lines, and never both" {
  var state = state_after(["ADD emea/uk travel/air"])
  for line in ["emea rent", "emea/uk/north rent", "apac travel", "apac travel/air/long"] {
    expect send(edit state, "ADD {line}") == "ERR nested"
  }

  expect send(edit state, "ADD emea/uk travel/air") == "ERR exists"
  expect send(edit state, "ADD emea/u travel/a") == "OK 2"
  expect send(edit state, "ADD emea/ukraine travel/airport") == "OK 3"
  expect send(edit state, "ADD emea/uk travel/airport") == "OK 4"
}

test "a malformed request is told why" {
  var state = State.new()
  for (request, reason) in [
    ("", "unknown"),
    ("add uk rent", "unknown"),
    ("ADD uk", "args"),
    ("ADD UK rent", "bad"),
    ("ADD uk *", "bad"),
    ("TABLE * *", "args"),
    ("TABLE * * year department expense month", "args"),
    ("TABLE * * march", "bad"),
    ("TABLE uk/* * year", "bad"),
    ("TABLE * * year week", "bad"),
  ] {
    expect send(edit state, request) == "ERR {reason}"
  }
}
