// Runs the built server on the largest move: a full budget that's all one department, with the
// longest names, every detail held and 1,000 pins. It prints how long each part takes.
import exec
import settings
import ./budgets { department, expense, fill_department }
import ./driver { Client, start_server, stop_server, timed }

const line_count = 50_000
const pin_count = 1_000
const largest_amount = "999999999999999.99"

// Returns the cells of a department and its lines, each without the department's name.
fn read_cells(edit client: Client, kind: Str, name: Str) -> List<Text> {
  List.filled_by(1 + line_count, _ => {
    line = client.read_line()
    copy (line.strip_prefix("{kind} {name} ") else panic("expected {kind} {name}, but got {line}"))
  })
}

fn main() {
  port = settings.port("PORT") else panic("PORT isn't set")
  (source, target) = (department(0), department(1))
  server = start_server(port, memory: "1G")

  // A PIN reads each of its department's lines, so the pins are made while there are few.
  fill_department(port, pin_count)
  var editor = Client(port), watcher = Client(port)
  editor.ask("SET * * year 1000000", "OK")
  for number in 1..pin_count { editor.ask("PIN * {expense(number)} year", "OK") }
  editor.ask("PIN {source} {expense(0)} dec", "OK")
  timed(
    "add the other lines",
    () => fill_department(port, line_count - pin_count, first: pin_count),
  )
  editor.ask("SET * * year {largest_amount}", "OK 51002")
  editor.ask("HOLD * * year", "OK 51003")

  timed("refuse a move", () => editor.ask("MOVE {source} {target}", "ERR pinned"))
  editor.ask("UNPIN {source} {expense(0)} dec", "OK 51004")
  editor.ask("PIN * {expense(0)} year", "OK 51005")

  watcher.ask("WATCH {source} * year expense", "TABLE 51005 {1 + line_count}")
  before = read_cells(edit watcher, "CELL", source)
  timed("move all of it", () => editor.ask("MOVE {source} {target}", "OK 51006"))
  watcher.expect_line("CHANGED 51006 ann {1 + line_count}")
  _ = read_cells(edit watcher, "GONE", source)
  _ = exec.stop(server, :kill, 20s)

  restarted = start_server(port, memory: "1G")
  var reader = Client(port)
  reader.ask("TABLE * * year department", "TABLE 51006 2")
  for name in ["*", target] {
    reader.expect_line("CELL {name} * year {largest_amount} held")
  }

  reader.ask("TABLE {target} * year expense", "TABLE 51006 {1 + line_count}")
  if read_cells(edit reader, "CELL", target) != before { panic("a line has changed") }
  stop_server(restarted)
}
