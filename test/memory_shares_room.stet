// Tables share a room. Each keeps its part until its client has been sent all of it, or has stopped
// watching, and that part then goes to whoever asks next.
import net
import settings
import ./budgets { department, fill_department, fill_scattered }
import ./driver { Client, fill_room, with_little_memory }

const line_count = 5_000

fn reuse_room(port: net.Port) {
  fill_scattered(port, line_count)
  var watchers = fill_room(port)
  if watchers.size < 4 { panic("there was room for only {watchers.size} watchers") }

  // A watcher who's refused another table keeps the first.
  watchers[0].ask("WATCH * * year department month", "ERR busy")
  watchers[0].ask("HOLD {department(0)} * jan", "OK")
  for edit watcher in watchers { watcher.expect_any("CHANGED") }

  watchers[0].ask("UNWATCH", "OK")
  watchers[1].ask("WATCH * * year", "TABLE")
  watchers[2].ask("x".repeat(2_000), "BYE too_long")
  newcomers = fill_room(port)
  if newcomers.size != 3 {
    panic("three tables went, which made room for {newcomers.size}")
  }
}

// Nobody should have to wait for the slow readers, and they shouldn't be dropped to make room.
fn watch_beside_slow_readers(port: net.Port) {
  view = "* * year department quarter"
  fill_scattered(port, line_count)
  var watcher = Client(port), editor = Client(port)
  watcher.send("WATCH {view}")
  watcher.expect_any("TABLE")

  var readers = List.filled_by(2, _ => Client(port))
  for edit reader in readers { reader.send("TABLE {view}") }
  editor.ask("SET {department(0)} * jan 5", "OK {line_count + 1}")
  watcher.expect_line("CHANGED {line_count + 1} ann 4")
  for edit reader in readers { reader.expect_any("TABLE") }
}

// Their tables are then empty, but the messages that say so are as large as the tables were.
fn move_away_from_slow_watchers(port: net.Port) {
  fill_department(port, line_count)
  (source, target) = (department(0), department(1))
  cell_count = (1 + line_count) * (1 + 12)
  var watchers = fill_room(port, "{source} * year expense month"), editor = Client(port)
  editor.ask("MOVE {source} {target}", "OK {line_count + 1}")
  for edit watcher in watchers {
    watcher.expect_line("CHANGED {line_count + 1} ann {cell_count}")
  }

  editor.ask("TABLE {target} * year expense month", "ERR busy")

  for edit watcher in watchers {
    for _ in 0..cell_count { watcher.expect_line("GONE {source} ") }
    watcher.ask("PINS", "PINS ")  // The reply shows that the server is done with the message.
  }

  newcomers = fill_room(port, "{target} * year expense month")
  if newcomers.size != watchers.size {
    panic("{watchers.size} tables went, which made room for {newcomers.size}")
  }
}

fn main() {
  port = settings.port("PORT") else panic("PORT isn't set")
  with_little_memory(port, "watchers who leave", () => reuse_room(port))
  with_little_memory(port, "slow readers", () => watch_beside_slow_readers(port))
  with_little_memory(port, "slow watchers of a move", () => move_away_from_slow_watchers(port))
}
