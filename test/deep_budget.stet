// Moves a department of 50,000 lines, beside large watched tables and into empty ones, in 1 GB.
import net
import settings
import tasks
import ./budgets { department, watch_every_line, with_largest_department }
import ./driver { Client }

fn move_there_and_back(port: net.Port) {
  (source, target) = (department(0), department(1))
  var client = Client(port)
  for round in 1..=5 {
    client.ask("SET * * year {round}000000", "OK {50_001 + round}")
  }

  var watchers = watch_every_line(port, 3)
  _ = tasks.all(
    // A new name leaves these tables as large as they were, so they keep their room.
    () => tasks.each(edit watchers, (_, watcher) => {
      for revision in [50_007, 50_008] {
        watcher.expect_message("CHANGED {revision} ann 100002", cells_may_go: true)
      }
    }),
    () => {
      var editor = Client(port)
      editor.ask("MOVE {source} {target}", "OK 50007")
      _ = tasks.sleep(3s)
      editor.ask("MOVE {target} {source}", "OK 50008")
    },
  )

  client.send("TABLE {source} * year")
  client.expect_message("TABLE 50008 1", "CELL {source} * year 5000000.00 free")
}

fn move_into_empty_tables(port: net.Port, watcher_count: Int) {
  (source, target) = (department(0), department(1))
  var watchers = List.filled_by(watcher_count, _ => Client(port))
  for edit watcher in watchers {
    watcher.ask("WATCH {target} * year expense month", "TABLE 50001 0")
  }

  var editor = Client(port), other = Client(port)
  other.ask("WATCH {target} * year", "TABLE 50001 0")
  editor.ask("MOVE {source} {target}", "OK 50002")

  var served = 0
  for edit watcher in watchers {
    match watcher.hear().header {
      "CHANGED 50002 ann 650013" => served += 1
      "BYE busy" => {}
      header => panic("expected the move or `busy`, but got {header}")
    }
  }

  if served == 0 { panic("none of the watchers was served") }
  other.expect_message("CHANGED 50002 ann 1", "CELL {target} * year 123456789012.34 free")
}

fn main() {
  port = settings.port("PORT") else panic("PORT isn't set")
  with_largest_department(port, () => move_there_and_back(port))
  for count in [10, 60] {
    with_largest_department(port, () => move_into_empty_tables(port, count))
  }
}
