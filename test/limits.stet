// The server works right up to each of its limits, with the longest names. This prints how long the
// largest edits and tables take.
import exec
import net
import settings
import tasks
import ./budgets {
  add_sample, department, expense, fill_department, fill_scattered, scattered_line,
}
import ./driver { Client, start_server, stop_server, timed }

const line_count = 50_000
const pin_count = 1_000
const watcher_count = 100
const largest_amount = "999999999999999.99"

// ## The largest budget

// Reads a table's cells, and checks that the first is `total`. Each detail is in `depth`
// cells, so all of them together have to come to that many times as much.
fn expect_cells(edit client: Client, count: Int, total: Str, depth: Int) {
  var amounts = List<Int>()
  for _ in 0..count { amounts.push(cents_of(client.read_line().words().list()[4])) }

  if amounts[0] != cents_of(total) or amounts.sum() != depth * amounts[0] {
    panic("the cells don't add up to {total}")
  }
}

fn cents_of(amount: Str) -> Int {
  amount.replace(".", "").to_int() else panic("bad amount {amount}")
}

fn expect_equal_departments(edit client: Client) {
  client.ask("TABLE * * year department", "TABLE 50001 {1 + line_count}")
  client.expect_line("CELL * * year 1000000.00")
  for _ in 0..line_count {
    line = client.read_line()
    if not line.ends_with(" 20.00 free") { panic("expected an equal share, but got {line}") }
  }
}

fn edit_while_watched(port: net.Port, edit editor: Client) {
  cell_count = (1 + 10) * (1 + 12)
  var watchers = List<Client>()
  timed("{watcher_count} clients start to watch all of it", () => {
    for _ in 0..watcher_count {
      var watcher = Client(port)
      watcher.ask("WATCH * * year expense month", "TABLE 50001 {cell_count}")
      expect_cells(edit watcher, cell_count, "1000000.00", depth: 4)
      watchers.push(watcher)
    }
  })

  timed("they all hear of an edit to every detail", () => {
    editor.ask("SET * * year {largest_amount}", "OK 50002")
    for edit watcher in watchers {
      watcher.expect_line("CHANGED 50002 ann {cell_count}")
      expect_cells(edit watcher, cell_count, largest_amount, depth: 4)
    }
  })
}

// With a department for each line, a table by department and month is the largest that there is.
fn read_largest_table(edit client: Client, revision: Int) {
  cell_count = (1 + line_count) * (1 + 12)
  client.ask("TABLE * * year department month", "TABLE {revision} {cell_count}")
  expect_cells(edit client, cell_count, largest_amount, depth: 4)
}

// Makes 1,000 pins and takes 1,004 revisions, and leaves the total as it was.
fn edit_among_pins(edit editor: Client) {
  timed("pin 999 departments", () => {
    for number in 0..999 { editor.ask("PIN {department(number)} * year", "OK") }
  })

  timed("spread, passing over them", () => editor.ask("SET * * year 500000000000000", "OK"))
  timed("set and pin all of it", () => editor.ask("PIN * * year {largest_amount}", "OK"))
  editor.ask("PIN {department(999)} * year", "ERR full")
  editor.ask("REMOVE {scattered_line(0)}", "ERR in_use")
  for (what, figure) in [
    ("a detail", "{department(999)} * jan"),
    ("an expense", "* kind-1 year"),
    ("a quarter", "* * q2"),
  ] {
    timed(
      "set {what}, and spread all the rest back",
      () => editor.ask("SET {figure} 90000000000000", "OK"),
    )
  }
}

// Each pin's amount has to be what its details add up to.
fn expect_pins(edit client: Client, revision: Int) {
  client.ask("PINS", "PINS {revision} 1000")
  pins = List.filled_by(1_000, _ => "CELL {client.read_line().trim_prefix("PIN ")} free pinned")
  client.ask("TABLE * * year department", "TABLE {revision} {1 + line_count}")
  cells = List.filled_by(1 + line_count, _ => client.read_line())
  if cells.filter(cell => cell.ends_with("pinned")) != pins { panic("a pinned total has moved") }
}

// The budget has as many lines and pins as it can, and as much money, while many clients watch.
fn edit_largest_budget(port: net.Port) {
  server = start_server(port, memory: "1G")
  timed("add 50,000 lines", () => fill_scattered(port, line_count))

  var editor = Client(port)
  editor.ask("ADD one more", "ERR full")
  timed("spread over all 600,000 details", () => editor.ask("SET * * year 1000000.00", "OK 50001"))
  expect_equal_departments(edit editor)
  edit_while_watched(port, edit editor)
  timed("hold all of it", () => editor.ask("HOLD * * year", "OK 50003"))
  editor.ask("SET * * year 1", "ERR held")
  timed("release all of it", () => editor.ask("RELEASE * * year", "OK 50004"))
  timed("list the largest table", () => read_largest_table(edit editor, 50_004))
  edit_among_pins(edit editor)
  stop_server(server)

  timed("restart", () => driver.run_server(port, "1G", () => {
    var reader = Client(port)
    reader.ask("TABLE * * year", "TABLE 51008 1")
    expect_cells(edit reader, 1, largest_amount, depth: 1)
    expect_pins(edit reader, 51_008)
  }))
}

// ## The largest move

// Returns the cells of a department and its lines, each without the department's name.
fn read_department(edit client: Client, kind: Str, name: Str) -> List<Text> {
  List.filled_by(1 + line_count, _ => {
    line = client.read_line()
    copy (line.strip_prefix("{kind} {name} ") else panic("expected {kind} {name}, but got {line}"))
  })
}

// A full budget is all one department, with every detail held and as many pins as it can have.
fn make_largest_move(port: net.Port) {
  (source, target) = (department(0), department(1))
  server = start_server(port, memory: "1G")

  // A PIN reads each of its department's lines, so the pins are made while there are few.
  fill_department(port, pin_count)
  var editor = Client(port), watcher = Client(port)
  editor.ask("SET * * year 1000000", "OK")
  for number in 1..pin_count { editor.ask("PIN * {expense(number)} year", "OK") }
  editor.ask("PIN {source} {expense(0)} dec", "OK")
  timed(
    "add the other lines",
    () => fill_department(port, line_count - pin_count, first: pin_count),
  )
  editor.ask("SET * * year {largest_amount}", "OK 51002")
  editor.ask("HOLD * * year", "OK 51003")

  timed("refuse a move", () => editor.ask("MOVE {source} {target}", "ERR pinned"))
  editor.ask("UNPIN {source} {expense(0)} dec", "OK 51004")
  editor.ask("PIN * {expense(0)} year", "OK 51005")

  watcher.ask("WATCH {source} * year expense", "TABLE 51005 {1 + line_count}")
  before = read_department(edit watcher, "CELL", source)
  timed("move all of it", () => editor.ask("MOVE {source} {target}", "OK 51006"))
  watcher.expect_line("CHANGED 51006 ann {1 + line_count}")
  _ = read_department(edit watcher, "GONE", source)
  _ = exec.stop(server, :kill, 20s)

  driver.run_server(port, "1G", () => {
    var reader = Client(port)
    reader.ask("TABLE * * year department", "TABLE 51006 2")
    for name in ["*", target] {
      reader.expect_line("CELL {name} * year {largest_amount} held")
    }

    reader.ask("TABLE {target} * year expense", "TABLE 51006 {1 + line_count}")
    if read_department(edit reader, "CELL", target) != before { panic("a line has changed") }
  })
}

// ## The most connections

// There can be two for each MB of memory.
fn fill_connections(port: net.Port) {
  var editor = Client(port)
  add_sample(edit editor)
  var others = List.filled_by(199, _ => Client(port, "bo")), refused = driver.connect(port)
  refused.expect_line("BYE busy")

  editor.ask("SET emea * year 1200", "OK 4")
  for edit other in others { other.ask("PINS", "PINS 4 0") }

  _ = others.pop()
  _ = tasks.sleep(1s)
  others.push(Client(port, "bo"))
}

// ## The furthest that a watcher may fall behind

// Returns a watcher that read its table only after this many edits of 10,000 lines each.
fn fall_behind(port: net.Port, edit_count: Int) -> Client {
  var editor = Client(port), watcher = Client(port, "bo")
  add_sample(edit editor)
  driver.add_lines(port, 10_000, line => "big/{line.zero_pad(120)} travel")
  watcher.ask("WATCH big * year department month", "TABLE 10003 130013")
  for n in 1..=edit_count { editor.ask("SET big * jan {n * 10_000}", "OK {10_003 + n}") }
  for _ in 0..130_013 { watcher.expect_line("CELL big") }
  watcher
}

fn hear_of_each_edit(port: net.Port) {
  var watcher = fall_behind(port, 20)
  for revision in 10_004..=10_023 { watcher.expect_message("CHANGED {revision} ann 20002") }
  watcher.ask("PINS", "PINS 10023 0")
}

fn hear_only_a_reset(port: net.Port) {
  var watcher = fall_behind(port, 21)
  watcher.expect_message("RESET 10024 130013", "CELL big * year 210000.00 free")
  watcher.ask("PINS", "PINS 10024 0")
}

fn main() {
  port = settings.port("PORT") else panic("PORT isn't set")
  edit_largest_budget(port)
  make_largest_move(port)
  driver.run_server(port, "100M", () => fill_connections(port))
  driver.run_server(port, "512M", () => hear_of_each_edit(port))
  driver.run_server(port, "512M", () => hear_only_a_reset(port))
}
