// What the scenes in this folder share. A scene runs the real main on a simulated network, disk and
// clock.
import server/scenarios { close, power_loss, start, write_bytes }
import ../main

pub const staff = ["ann", "bo", "cy", "di"]

pub fn token_of(name: Str) -> Text { "{name}-0123456789abcdef" }

// Starts the server, and signs each of the staff in on a connection that has their name.
pub fn with_server(scenario: fn()) {
  tokens = staff.map(name => "{name}:{token_of(name)}").join(",")
  scenarios.run(main.main, settings: ["--listen", "127.0.0.1:8090", "TOKENS={tokens}"], () => {
    for name in staff { log_in(name) }
    scenario()
  })
}

fn log_in(name: Str) { expect send(name, "LOGIN {token_of(name)}") == "OK {name}" }

pub fn reconnect(name: Str) {
  close(name)
  log_in(name)
}

pub fn restart_after_power_loss() {
  power_loss()
  start([])
  for name in staff { reconnect(name) }
}

// Sends a request on the named connection, which stays open, and returns all that arrives.
pub fn send(connection: Str, request: Str) -> Text {
  write_bytes(connection, "{request}\n", 10s).bytes().utf8_lossy().trim_end()
}

pub fn receive(connection: Str) -> Text {
  write_bytes(connection, "", 1s).bytes().utf8_lossy().trim_end()
}

pub fn expect_replies(steps: [(Str, Str)]) {
  for (request, reply) in steps { expect send("ann", request) == reply }
}

pub fn expect_year(heading: Str, shown: Str) {
  expect send("ann", "TABLE {heading} year").lines()[1..] == ["CELL {heading} year {shown}"]
}

// Expects a line's months to be these, with the last repeated to the end of the year.
pub fn expect_months(line: Str, first_months: Str) {
  cells = send("ann", "TABLE {line} year month")
  expected = first_months.words().list()
  expect cells.lines()[2..].map(cell => cell.words().list()[4])
    == List.filled_by(12, month => expected[min(month, expected.size - 1)])
}

// After this, the revision is 3, and both departments have 100 a month.
pub fn add_sample() {
  for request in ["ADD emea/de travel", "ADD emea/uk travel", "SET emea * year 2400"] {
    expect send("di", request).starts_with("OK")
  }
}
