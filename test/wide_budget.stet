// Sets the whole of a budget of 4,000 departments, beside large watched tables, in 512 MB.
import net
import settings
import tasks
import ./budgets { watch_every_line, wide_line, with_wide_budget }
import ./driver { Client }

fn set_after_many_small_edits(port: net.Port) {
  driver.make_edits(port, 200_000, n => "SET {wide_line(n % 40_000)} mar {1_000 + n}")
  var watchers = watch_every_line(port, 4)
  _ = tasks.all(
    () => tasks.each(edit watchers, (_, watcher) => {
      watcher.expect_message("CHANGED 240002 ann 44011")
      watcher.expect_message("CHANGED 240003 ann 44011", "CELL * * year 200000000.00 partly_held")
    }),
    () => {
      var editor = Client(port)
      editor.ask("SET * * year 200000000", "OK 240002")
      _ = tasks.sleep(3s)
      editor.ask("HOLD * * jan", "OK 240003")
    },
  )
}

fn set_three_times(port: net.Port) {
  var watchers = watch_every_line(port, 4)
  _ = tasks.all(
    () => tasks.each(edit watchers, (_, watcher) => {
      for round in 2..=4 { watcher.expect_message("CHANGED 4000{round} ann 44011") }
    }),
    () => {
      var editor = Client(port)
      for round in 2..=4 {
        editor.ask("SET * * year {round}00000000", "OK 4000{round}")
        _ = tasks.sleep(3s)
      }
    },
  )

  for edit watcher in watchers { watcher.ask("PINS", "PINS 40004 0") }
}

fn main() {
  port = settings.port("PORT") else panic("PORT isn't set")
  with_wide_budget(port, () => set_after_many_small_edits(port))
  with_wide_budget(port, () => set_three_times(port))
}
