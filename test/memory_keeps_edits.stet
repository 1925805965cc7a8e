// Other people's tables never cost anyone a valid edit or its reply.
import net
import settings
import tasks
import ./budgets {
  department, fill_scattered, scattered_line, watch_every_line, wide_line, with_largest_department,
  with_wide_budget,
}
import ./driver { Client, fill_room, with_little_memory }

const line_count = 5_000  // This is for the servers that have little memory.
const crowd_size = 40
const spread_count = 4
const last_revision = line_count + spread_count

table Crowd      | request: Str {
  readers        | "TABLE"
  watchers       | "WATCH"
  early_watchers | "WATCH"  // Their tables begin empty, and grow with the budget.
}

// Asks for a table, and follows a watched one to the last edit. Returns false if it's told `busy`.
fn is_served(port: net.Port, request: Str) -> Bool {
  var client = Client(port)
  client.send(request)
  loop {
    heard = client.hear()
    if heard.is_busy() { return false }
    if heard.revision() == last_revision or request.starts_with("TABLE") { return true }
  }
}

// A small table has to be served too, and each of the crowd served in full or told `busy`.
fn edit_in_a_crowd(port: net.Port, crowd: Crowd, axes: Str) {
  if crowd != :early_watchers { fill_scattered(port, line_count) }
  (served, _) = tasks.all(
    () => tasks.map_index(crowd_size, _ => is_served(port, "{crowd.request} * * year {axes}")),
    () => {
      if crowd == :early_watchers { fill_scattered(port, line_count) }
      var editor = Client(port)
      for round in 1..=spread_count {
        editor.ask("SET * * year {round}000000", "OK {line_count + round}")
        if not is_served(port, "TABLE * * year expense month") {
          panic("a small table was refused")
        }
      }
    },
  )

  if not served.has(true) { panic("none of the crowd was served") }
}

fn edit_while_busy(port: net.Port) {
  fill_scattered(port, line_count)
  var watchers = fill_room(port), editor = Client(port)
  for round in 1..=spread_count {
    editor.ask("SET * * year {round}000000", "OK")
    for edit watcher in watchers {
      watcher.expect_message("CHANGED {line_count + round} ann {1 + line_count}")
    }
  }
}

fn edit_beside_slow_readers_of_pins(port: net.Port) {
  fill_scattered(port, line_count)
  var editor = Client(port)
  for number in 0..1_000 { editor.ask("PIN {scattered_line(number)} year", "OK") }

  var readers = List.filled_by(2 * crowd_size, _ => Client(port))
  for edit reader in readers { reader.send("PINS") }
  editor.ask("SET * * year 1000000", "OK")
  for edit reader in readers {
    reader.expect_line("PINS ")
    for _ in 0..1_000 { reader.expect_line("PIN ") }
  }
}

fn set_after_many_small_edits(port: net.Port) {
  driver.make_edits(port, 200_000, n => "SET {wide_line(n % 40_000)} mar {1_000 + n}")
  var watchers = watch_every_line(port, 4)
  _ = tasks.all(
    () => tasks.each(edit watchers, (_, watcher) => {
      watcher.expect_message("CHANGED 240002 ann 44011")
      watcher.expect_message("CHANGED 240003 ann 44011", "CELL * * year 200000000.00 partly_held")
    }),
    () => {
      var editor = Client(port)
      editor.ask("SET * * year 200000000", "OK 240002")
      _ = tasks.sleep(3s)
      editor.ask("HOLD * * jan", "OK 240003")
    },
  )
}

fn move_there_and_back(port: net.Port) {
  (source, target) = (department(0), department(1))
  var client = Client(port)
  for round in 1..=5 {
    client.ask("SET * * year {round}000000", "OK {50_001 + round}")
  }

  var watchers = watch_every_line(port, 3)
  _ = tasks.all(
    // A new name leaves these tables as large as they were, so they keep their room.
    () => tasks.each(edit watchers, (_, watcher) => {
      for revision in [50_007, 50_008] {
        watcher.expect_message("CHANGED {revision} ann 100002", cells_may_go: true)
      }
    }),
    () => {
      var editor = Client(port)
      editor.ask("MOVE {source} {target}", "OK 50007")
      _ = tasks.sleep(3s)
      editor.ask("MOVE {target} {source}", "OK 50008")
    },
  )

  client.send("TABLE {source} * year")
  client.expect_message("TABLE 50008 1", "CELL {source} * year 5000000.00 free")
}

fn main() {
  port = settings.port("PORT") else panic("PORT isn't set")
  for crowd in Crowd.all {
    for axes in ["department", "department expense", "department month"] {
      with_little_memory(port, "{crowd.name} by {axes}", () => edit_in_a_crowd(port, crowd, axes))
    }
  }

  with_little_memory(port, "watchers who come one by one", () => edit_while_busy(port))
  with_little_memory(port, "slow readers of pins", () => edit_beside_slow_readers_of_pins(port))
  with_wide_budget(port, () => set_after_many_small_edits(port))
  with_largest_department(port, () => move_there_and_back(port))
}
