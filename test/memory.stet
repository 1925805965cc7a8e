// Runs the built server on a tenth of the largest budget, in a tenth of the memory, while a crowd
// asks for more large tables than can fit. Whatever the crowd does, every edit has to be confirmed,
// a small table has to be served, and each of the crowd has to be served in full or told `busy`.
import net
import settings
import tasks
import ./driver { Client, fill_budget }

const line_count = 5_000
const crowd_size = 40
const spread_count = 4
const last_revision = line_count + spread_count

table Crowd      | request: Str {
  readers        | "TABLE"
  watchers       | "WATCH"
  early_watchers | "WATCH"  // Their tables begin empty, and grow with the budget.
}

// Reads the cells that follow a message's first line, and returns its revision.
fn read_cells(edit client: Client, header: Str) -> Int {
  words = header.words().list()
  count = words.last()?.to_int() else panic("expected cells, but got {header}")
  for _ in 0..count { client.expect_line("CELL ") }
  words[1].to_int() else panic("{header} has no revision")
}

fn read_message(edit client: Client, kind: Str) {
  header = client.read_line()
  if not header.starts_with(kind) { panic("expected {kind}, but got {header}") }
  _ = read_cells(edit client, header)
}

// Asks for a table, and follows a watched one to the last edit. Returns false if it's told `busy`.
fn is_served(port: net.Port, request: Str) -> Bool {
  var client = Client(port)
  client.send(request)
  loop {
    header = client.read_line()
    if header is "ERR busy" | "BYE busy" { return false }
    revision = read_cells(edit client, header)
    if revision == last_revision or request.starts_with("TABLE") { return true }
  }
}

fn with_server<E>(port: net.Port, name: Str, work: fn() fails E) {
  Console.print(name)
  driver.run_server(port, "100M", work)
}

fn edit_in_a_crowd(port: net.Port, crowd: Crowd, axes: Str) {
  if crowd != :early_watchers { fill_budget(port, line_count) }
  (served, _) = tasks.all(
    () => tasks.map_index(crowd_size, _ => is_served(port, "{crowd.request} * * year {axes}")),
    () => {
      if crowd == :early_watchers { fill_budget(port, line_count) }
      var editor = Client(port)
      for round in 1..=spread_count {
        editor.ask("SET * * year {round}000000", "OK {line_count + round}")
        if not is_served(port, "TABLE * * year expense month") {
          panic("a small table was refused")
        }
      }
    },
  )

  if not served.has(true) { panic("none of the crowd was served") }
}

// Returns as many watchers as the server has room for.
fn watch_until_busy(port: net.Port, view: Str = "* * year department") -> List<Client> {
  var watchers = List<Client>()
  for _ in 0..crowd_size {
    var watcher = Client(port)
    watcher.send("WATCH {view}")
    header = watcher.read_line()
    if header == "ERR busy" { return watchers }
    _ = read_cells(edit watcher, header)
    watchers.push(watcher)
  }

  panic("nobody was told that the server is busy")
}

fn edit_while_busy(port: net.Port) {
  fill_budget(port, line_count)
  var watchers = watch_until_busy(port), editor = Client(port)
  for round in 1..=spread_count {
    editor.ask("SET * * year {round}000000", "OK")
    for edit watcher in watchers {
      watcher.expect_line("CHANGED {line_count + round} ann {1 + line_count}")
      for _ in 0..=line_count { watcher.expect_line("CELL ") }
    }
  }
}

fn reuse_room(port: net.Port) {
  fill_budget(port, line_count)
  var watchers = watch_until_busy(port)
  if watchers.size < 4 { panic("there was room for only {watchers.size} watchers") }

  // A watcher who's refused another table keeps the first.
  watchers[0].ask("WATCH * * year department month", "ERR busy")
  watchers[0].ask("HOLD {driver.department(0)} * jan", "OK")
  for edit watcher in watchers { read_message(edit watcher, "CHANGED") }

  watchers[0].ask("UNWATCH", "OK")
  watchers[1].ask("WATCH * * year", "TABLE")
  watchers[2].ask("x".repeat(2_000), "BYE too_long")
  newcomers = watch_until_busy(port)
  if newcomers.size != 3 {
    panic("three tables went, which made room for {newcomers.size}")
  }
}

// The last edit has to be confirmed before its editor is told that there's no room to go on
// watching.
fn outgrow_room(port: net.Port) {
  fill_budget(port, 10_800)  // With these, the table nearly fills the room.
  var client = Client(port)
  client.send("WATCH * * year department expense")
  read_message(edit client, "TABLE")
  for number in 0..1_000 {
    client.ask("ADD new-{number} rent", "OK")
    header = client.read_line()
    if header == "BYE busy" { return }
    _ = read_cells(edit client, header)
  }

  panic("the table never outgrew the room")
}

// Nobody should have to wait for the slow readers, and they shouldn't be dropped to make room.
fn watch_beside_slow_readers(port: net.Port) {
  view = "* * year department quarter"
  fill_budget(port, line_count)
  var watcher = Client(port), editor = Client(port)
  watcher.send("WATCH {view}")
  read_message(edit watcher, "TABLE")

  var readers = List.filled_by(2, _ => Client(port))
  for edit reader in readers { reader.send("TABLE {view}") }
  editor.ask("SET {driver.department(0)} * jan 5", "OK {line_count + 1}")
  watcher.expect_line("CHANGED {line_count + 1} ann 4")
  for edit reader in readers { read_message(edit reader, "TABLE") }
}

fn edit_beside_slow_readers_of_pins(port: net.Port) {
  fill_budget(port, line_count)
  var editor = Client(port)
  for number in 0..1_000 {
    editor.ask("PIN {driver.department(number)} {driver.expense(number)} year", "OK")
  }

  var readers = List.filled_by(2 * crowd_size, _ => Client(port))
  for edit reader in readers { reader.send("PINS") }
  editor.ask("SET * * year 1000000", "OK")
  for edit reader in readers {
    reader.expect_line("PINS ")
    for _ in 0..1_000 { reader.expect_line("PIN ") }
  }
}

// Their tables are then empty, but the messages that say so are as large as the tables were.
fn move_away_from_slow_watchers(port: net.Port) {
  driver.fill_department(port, line_count)
  (source, target) = (driver.department(0), driver.department(1))
  cell_count = (1 + line_count) * (1 + 12)
  var watchers = watch_until_busy(port, "{source} * year expense month"), editor = Client(port)
  editor.ask("MOVE {source} {target}", "OK {line_count + 1}")
  for edit watcher in watchers {
    watcher.expect_line("CHANGED {line_count + 1} ann {cell_count}")
  }

  editor.ask("TABLE {target} * year expense month", "ERR busy")

  for edit watcher in watchers {
    for _ in 0..cell_count { watcher.expect_line("GONE {source} ") }
    watcher.ask("PINS", "PINS ")  // The reply shows that the server is done with the message.
  }

  newcomers = watch_until_busy(port, "{target} * year expense month")
  if newcomers.size != watchers.size {
    panic("{watchers.size} tables went, which made room for {newcomers.size}")
  }
}

// No room can make up for too little memory, but the client has to be told.
fn run_out_of_memory(port: net.Port) {
  driver.fill_department(port, 15_000)
  var watcher = Client(port), editor = Client(port)
  watcher.send("WATCH * * year")
  read_message(edit watcher, "TABLE")
  watcher.ask("MOVE {driver.department(0)} {driver.department(1)}", "BYE busy")
  editor.ask("ADD hq rent", "OK 15001")
}

fn main() {
  port = settings.port("PORT") else panic("PORT isn't set")
  with_server(port, "slow readers", () => watch_beside_slow_readers(port))
  with_server(port, "slow readers of pins", () => edit_beside_slow_readers_of_pins(port))
  for crowd in Crowd.all {
    for axes in ["department", "department expense", "department month"] {
      with_server(port, "{crowd.name} by {axes}", () => edit_in_a_crowd(port, crowd, axes))
    }
  }

  with_server(port, "watchers who come one by one", () => edit_while_busy(port))
  with_server(port, "watchers who leave", () => reuse_room(port))
  with_server(port, "a watcher who adds too many lines", () => outgrow_room(port))
  with_server(port, "watchers whose department moves", () => move_away_from_slow_watchers(port))
  with_server(port, "a move that can't fit", () => run_out_of_memory(port))
}
