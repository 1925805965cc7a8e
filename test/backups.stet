// A copy of the data folder, made while the server is stopped, restores the budget as it was then.
import io
import net
import settings
import ./budgets { add_sample }
import ./driver { Client }

// Runs a server for as long as `work` takes, and keeps its data.
fn visit<E>(port: net.Port, work: fn(edit Client) fails E) {
  server = driver.start_server(port, memory: "512M")
  var client = Client(port)
  work(edit client)
  driver.stop_server(server)
}

fn main() {
  port = settings.port("PORT") else panic("PORT isn't set")
  visit(port, client => {
    add_sample(edit client)
    client.ask("HOLD emea/de * q1", "OK 4")
    client.ask("PIN emea * year", "OK 5")
  })

  io.make_folders("backup")
  for name in io.list_names("data") { io.copy_file("data/{name}", "backup/{name}") }
  visit(port, client => client.ask("PIN emea * year 3000", "OK 6"))

  io.remove_tree("data")
  io.rename("backup", "data")
  visit(port, client => {
    client.send("TABLE emea * year")
    client.expect_message("TABLE 5 1", "CELL emea * year 2400.00 partly_held pinned")
    client.ask("UNPIN emea * year", "OK 6")
  })
}
