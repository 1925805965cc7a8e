// A watcher that reads what it's sent keeps its watch. If it has to be cut off, because its table
// has outgrown the room or memory has run out, it's told `BYE busy`.
import net
import settings
import tasks
import ./budgets {
  department, fill_department, fill_scattered, watch_every_line, with_largest_department,
  with_wide_budget,
}
import ./driver { Client, with_little_memory }

fn set_three_times(port: net.Port) {
  var watchers = watch_every_line(port, 4)
  _ = tasks.all(
    () => tasks.each(edit watchers, (_, watcher) => {
      for round in 2..=4 { watcher.expect_message("CHANGED 4000{round} ann 44011") }
    }),
    () => {
      var editor = Client(port)
      for round in 2..=4 {
        editor.ask("SET * * year {round}00000000", "OK 4000{round}")
        _ = tasks.sleep(3s)
      }
    },
  )

  for edit watcher in watchers { watcher.ask("PINS", "PINS 40004 0") }
}

// The last edit has to be confirmed before its editor is told that there's no room to go on
// watching.
fn outgrow_room(port: net.Port) {
  fill_scattered(port, 10_800)  // With these, the table nearly fills the room.
  var client = Client(port)
  client.send("WATCH * * year department expense")
  client.expect_any("TABLE")
  for number in 0..1_000 {
    client.ask("ADD new-{number} rent", "OK")
    if client.hear().header == "BYE busy" { return }
  }

  panic("the table never outgrew the room")
}

fn move_into_empty_tables(port: net.Port, watcher_count: Int) {
  (source, target) = (department(0), department(1))
  var watchers = List.filled_by(watcher_count, _ => Client(port))
  for edit watcher in watchers {
    watcher.ask("WATCH {target} * year expense month", "TABLE 50001 0")
  }

  var editor = Client(port), other = Client(port)
  other.ask("WATCH {target} * year", "TABLE 50001 0")
  editor.ask("MOVE {source} {target}", "OK 50002")

  var served = 0
  for edit watcher in watchers {
    match watcher.hear().header {
      "CHANGED 50002 ann 650013" => served += 1
      "BYE busy" => {}
      header => panic("expected the move or `busy`, but got {header}")
    }
  }

  if served == 0 { panic("none of the watchers was served") }
  other.expect_message("CHANGED 50002 ann 1", "CELL {target} * year 123456789012.34 free")
}

// No room can make up for too little memory, but the client has to be told.
fn run_out_of_memory(port: net.Port) {
  fill_department(port, 15_000)
  var watcher = Client(port), editor = Client(port)
  watcher.send("WATCH * * year")
  watcher.expect_any("TABLE")
  watcher.ask("MOVE {department(0)} {department(1)}", "BYE busy")
  editor.ask("ADD hq rent", "OK 15001")
}

fn main() {
  port = settings.port("PORT") else panic("PORT isn't set")
  with_wide_budget(port, () => set_three_times(port))
  with_little_memory(port, "a watcher who adds too many lines", () => outgrow_room(port))
  for count in [10, 60] {
    with_largest_department(port, () => move_into_empty_tables(port, count))
  }

  with_little_memory(port, "a move that can't fit", () => run_out_of_memory(port))
}
