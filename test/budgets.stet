// The budgets that the scripts in this folder start from. In the large ones, each name is as long
// as it can be, since names take most of the server's memory.
import net
import ./driver { Client, add_lines, send_edit }

// After this, the revision is 3, and both departments have 100 a month.
pub fn add_sample(edit editor: Client) {
  editor.ask("ADD emea/de travel", "OK 1")
  editor.ask("ADD emea/uk travel", "OK 2")
  editor.ask("SET emea * year 2400", "OK 3")
}

pub fn long_name(stem: Str) -> Text { "{stem}-".pad_end(128, 'x') }

pub fn department(number: Int) -> Text { long_name("d{number}") }
pub fn expense(number: Int) -> Text { long_name("e{number}") }

// In a scattered budget, each line has a department of its own. Its expenses are in ten groups.
pub fn scattered_line(number: Int) -> Text {
  "{department(number)} {long_name("kind-{number % 10}/item-{number % 100}")}"
}

pub fn fill_scattered(port: net.Port, line_count: Int) {
  add_lines(port, line_count, scattered_line)
}

// In a wide budget, each department has the same `width` expenses.
pub fn wide_line(number: Int, width: Int = 10) -> Text {
  "{department(number / width)} {expense(number % width)}"
}

// Adds lines that are all in department 0.
pub fn fill_department(port: net.Port, line_count: Int, first: Int = 0) {
  add_lines(port, line_count, line => "{department(0)} {expense(first + line)}")
}

// Runs a server on 4,000 departments of ten lines, in 512 MB. The revision is 40,001.
pub fn with_wide_budget<E>(port: net.Port, work: fn() fails E) {
  driver.run_server(port, "512M", () => {
    add_lines(port, 40_000, line => wide_line(line))
    send_edit(port, "SET * * year 123456789.01", "OK 40001")
    work()
  })
}

// Runs a server that has just loaded 50,000 lines, all in department 0, in 1 GB. They were added in
// order of name, and the revision is 50,001.
pub fn with_largest_department<E>(port: net.Port, work: fn() fails E) {
  server = driver.start_server(port, memory: "1G")
  add_lines(port, 50_000, line => "{department(0)} {long_name("e{line.zero_pad(5)}")}")
  send_edit(port, "SET * * year 123456789012.34", "OK 50001")
  driver.stop_server(server)
  driver.run_server(port, "1G", work)
}

// Has up to `count` clients watch each line of either of those budgets. At least two have to fit.
pub fn watch_every_line(port: net.Port, count: Int) -> List<Client> {
  watchers = driver.start_watchers(port, "* * year department expense", count)
  if watchers.size < 2 { panic("there was room for only {watchers.size} watchers") }
  watchers
}
