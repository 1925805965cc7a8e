// Sets the whole of a budget of 4,000 departments, beside large watched tables, in 512 MB.
import net
import settings
import tasks
import ./driver { Client, padded, run_server }

const line_count = 40_000

fn names_of(line: Int) -> Text { "{padded("d{line / 10}-")} {padded("e{line % 10}-")}" }

fn fill(port: net.Port) {
  driver.add_lines(port, line_count, names_of)
  var editor = Client(port)
  editor.ask("SET * * year 123456789.01", "OK 40001")
}

fn start_large_watches(port: net.Port) -> List<Client> {
  watchers = driver.start_watchers(port, "* * year department expense", 4)
  if watchers.size < 2 { panic("there was room for only {watchers.size} watchers") }
  watchers
}

fn set_after_many_small_edits(port: net.Port) {
  fill(port)
  driver.make_edits(port, 200_000, n => "SET {names_of(n % line_count)} mar {1_000 + n}")
  var watchers = start_large_watches(port)
  _ = tasks.all(
    () => tasks.each(edit watchers, (_, watcher) => {
      watcher.expect_message("CHANGED 240002 ann 44011")
      watcher.expect_message("CHANGED 240003 ann 44011", "CELL * * year 200000000.00 partly_held")
    }),
    () => {
      var editor = Client(port)
      editor.ask("SET * * year 200000000", "OK 240002")
      _ = tasks.sleep(3s)
      editor.ask("HOLD * * jan", "OK 240003")
    },
  )
}

fn set_three_times(port: net.Port) {
  fill(port)
  var watchers = start_large_watches(port)
  _ = tasks.all(
    () => tasks.each(edit watchers, (_, watcher) => {
      for round in 2..=4 { watcher.expect_message("CHANGED 4000{round} ann 44011") }
    }),
    () => {
      var editor = Client(port)
      for round in 2..=4 {
        editor.ask("SET * * year {round}00000000", "OK 4000{round}")
        _ = tasks.sleep(3s)
      }
    },
  )

  for edit watcher in watchers { watcher.ask("PINS", "PINS 40004 0") }
}

fn main() {
  port = settings.port("PORT") else panic("PORT isn't set")
  run_server(port, "512M", () => set_after_many_small_edits(port))
  run_server(port, "512M", () => set_three_times(port))
}
