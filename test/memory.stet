// Runs the built server on a tenth of the largest budget, in a tenth of the memory, while a crowd
// asks for more large tables than can fit. Whatever the crowd does, every edit has to be confirmed,
// a small table has to be served, and each of the crowd has to be served in full or told `busy`.
import net
import settings
import tasks
import ./budgets { department, fill_department, fill_scattered, scattered_line }
import ./driver { Client, fill_room, with_little_memory }

const line_count = 5_000
const crowd_size = 40
const spread_count = 4
const last_revision = line_count + spread_count

table Crowd      | request: Str {
  readers        | "TABLE"
  watchers       | "WATCH"
  early_watchers | "WATCH"  // Their tables begin empty, and grow with the budget.
}

// Asks for a table, and follows a watched one to the last edit. Returns false if it's told `busy`.
fn is_served(port: net.Port, request: Str) -> Bool {
  var client = Client(port)
  client.send(request)
  loop {
    heard = client.hear()
    if heard.is_busy() { return false }
    if heard.revision() == last_revision or request.starts_with("TABLE") { return true }
  }
}

fn edit_in_a_crowd(port: net.Port, crowd: Crowd, axes: Str) {
  if crowd != :early_watchers { fill_scattered(port, line_count) }
  (served, _) = tasks.all(
    () => tasks.map_index(crowd_size, _ => is_served(port, "{crowd.request} * * year {axes}")),
    () => {
      if crowd == :early_watchers { fill_scattered(port, line_count) }
      var editor = Client(port)
      for round in 1..=spread_count {
        editor.ask("SET * * year {round}000000", "OK {line_count + round}")
        if not is_served(port, "TABLE * * year expense month") {
          panic("a small table was refused")
        }
      }
    },
  )

  if not served.has(true) { panic("none of the crowd was served") }
}

fn edit_while_busy(port: net.Port) {
  fill_scattered(port, line_count)
  var watchers = fill_room(port), editor = Client(port)
  for round in 1..=spread_count {
    editor.ask("SET * * year {round}000000", "OK")
    for edit watcher in watchers {
      watcher.expect_message("CHANGED {line_count + round} ann {1 + line_count}")
    }
  }
}

fn reuse_room(port: net.Port) {
  fill_scattered(port, line_count)
  var watchers = fill_room(port)
  if watchers.size < 4 { panic("there was room for only {watchers.size} watchers") }

  // A watcher who's refused another table keeps the first.
  watchers[0].ask("WATCH * * year department month", "ERR busy")
  watchers[0].ask("HOLD {department(0)} * jan", "OK")
  for edit watcher in watchers { watcher.expect_any("CHANGED") }

  watchers[0].ask("UNWATCH", "OK")
  watchers[1].ask("WATCH * * year", "TABLE")
  watchers[2].ask("x".repeat(2_000), "BYE too_long")
  newcomers = fill_room(port)
  if newcomers.size != 3 {
    panic("three tables went, which made room for {newcomers.size}")
  }
}

// The last edit has to be confirmed before its editor is told that there's no room to go on
// watching.
fn outgrow_room(port: net.Port) {
  fill_scattered(port, 10_800)  // With these, the table nearly fills the room.
  var client = Client(port)
  client.send("WATCH * * year department expense")
  client.expect_any("TABLE")
  for number in 0..1_000 {
    client.ask("ADD new-{number} rent", "OK")
    if client.hear().header == "BYE busy" { return }
  }

  panic("the table never outgrew the room")
}

// Nobody should have to wait for the slow readers, and they shouldn't be dropped to make room.
fn watch_beside_slow_readers(port: net.Port) {
  view = "* * year department quarter"
  fill_scattered(port, line_count)
  var watcher = Client(port), editor = Client(port)
  watcher.send("WATCH {view}")
  watcher.expect_any("TABLE")

  var readers = List.filled_by(2, _ => Client(port))
  for edit reader in readers { reader.send("TABLE {view}") }
  editor.ask("SET {department(0)} * jan 5", "OK {line_count + 1}")
  watcher.expect_line("CHANGED {line_count + 1} ann 4")
  for edit reader in readers { reader.expect_any("TABLE") }
}

fn edit_beside_slow_readers_of_pins(port: net.Port) {
  fill_scattered(port, line_count)
  var editor = Client(port)
  for number in 0..1_000 { editor.ask("PIN {scattered_line(number)} year", "OK") }

  var readers = List.filled_by(2 * crowd_size, _ => Client(port))
  for edit reader in readers { reader.send("PINS") }
  editor.ask("SET * * year 1000000", "OK")
  for edit reader in readers {
    reader.expect_line("PINS ")
    for _ in 0..1_000 { reader.expect_line("PIN ") }
  }
}

// Their tables are then empty, but the messages that say so are as large as the tables were.
fn move_away_from_slow_watchers(port: net.Port) {
  fill_department(port, line_count)
  (source, target) = (department(0), department(1))
  cell_count = (1 + line_count) * (1 + 12)
  var watchers = fill_room(port, "{source} * year expense month"), editor = Client(port)
  editor.ask("MOVE {source} {target}", "OK {line_count + 1}")
  for edit watcher in watchers {
    watcher.expect_line("CHANGED {line_count + 1} ann {cell_count}")
  }

  editor.ask("TABLE {target} * year expense month", "ERR busy")

  for edit watcher in watchers {
    for _ in 0..cell_count { watcher.expect_line("GONE {source} ") }
    watcher.ask("PINS", "PINS ")  // The reply shows that the server is done with the message.
  }

  newcomers = fill_room(port, "{target} * year expense month")
  if newcomers.size != watchers.size {
    panic("{watchers.size} tables went, which made room for {newcomers.size}")
  }
}

// No room can make up for too little memory, but the client has to be told.
fn run_out_of_memory(port: net.Port) {
  fill_department(port, 15_000)
  var watcher = Client(port), editor = Client(port)
  watcher.send("WATCH * * year")
  watcher.expect_any("TABLE")
  watcher.ask("MOVE {department(0)} {department(1)}", "BYE busy")
  editor.ask("ADD hq rent", "OK 15001")
}

fn main() {
  port = settings.port("PORT") else panic("PORT isn't set")
  with_little_memory(port, "slow readers", () => watch_beside_slow_readers(port))
  with_little_memory(port, "slow readers of pins", () => edit_beside_slow_readers_of_pins(port))
  for crowd in Crowd.all {
    for axes in ["department", "department expense", "department month"] {
      with_little_memory(port, "{crowd.name} by {axes}", () => edit_in_a_crowd(port, crowd, axes))
    }
  }

  with_little_memory(port, "watchers who come one by one", () => edit_while_busy(port))
  with_little_memory(port, "watchers who leave", () => reuse_room(port))
  with_little_memory(port, "a watcher who adds too many lines", () => outgrow_room(port))
  with_little_memory(
    port,
    "watchers whose department moves",
    () => move_away_from_slow_watchers(port),
  )
  with_little_memory(port, "a move that can't fit", () => run_out_of_memory(port))
}
