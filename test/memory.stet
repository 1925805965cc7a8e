// Runs the built server on a tenth of the largest budget, in a tenth of the memory, while a crowd
// asks for more large tables than can fit.
import settings
import ./driver { Client, fill_budget, start_server, stop_server }

const line_count = 5_000
const crowd_size = 40

fn skip_cells(edit client: Client, count: Int) {
  for _ in 0..count { client.expect_line("CELL ") }
}

fn main() {
  port = settings.port("PORT") else panic("PORT isn't set")
  server = start_server(port, memory: "100M")
  fill_budget(port, line_count)

  var watchers = List<Client>(), reply = ""
  for _ in 0..crowd_size {
    var watcher = Client(port)
    watcher.send("WATCH * * year department")
    reply = watcher.read_line() catch _ { "no reply" }
    if not reply.starts_with("TABLE") { break }
    skip_cells(edit watcher, 1 + line_count)
    watchers.push(watcher)
  }

  Console.print("{watchers.size} clients watch, and the next got {reply}")
  var editor = Client(port)
  for round in 1..=4 {
    editor.ask("SET * * year {round}000000", "OK")
    for edit watcher in watchers {
      watcher.expect_line("CHANGED")
      skip_cells(edit watcher, 1 + line_count)
    }
  }

  if reply != "ERR busy" { panic("expected ERR busy, but got {reply}") }
  stop_server(server)
}
