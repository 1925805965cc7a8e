// Puts together whatever takes the server's memory: a large budget with the longest names, a long
// run of earlier edits, as many large tables as are accepted, and other watchers besides. Then
// several people at once make the largest edits that there are. Whatever the mix:
// - every edit is confirmed
// - a watcher whose table doesn't grow keeps its watch, and hears of each round of edits
// - any other watcher does too, or else is told `BYE busy` between two messages
//
// This runs two mixes, and slow/mixes.stet draws more.
import net
import settings
import tasks
import ./budgets { expense, long_name, wide_line }
import ./driver { Client, send_edit, start_watchers }

// `moved` of the lines are in one department. The others' departments have `width` lines each.
pub table Budget     | moved: Int | others: Int | width: Int {
  wide               | 1          | 39_800      | 10
  mixed              | 10_000     | 29_800      | 100
  widest             | 1          | 49_800      | 10
  scattered          | 1          | 49_800      | 1
  large_department   | 25_000     | 0           | 1
  lopsided           | 25_000     | 24_800      | 10
  largest_department | 49_800     | 0           | 1
}

fn Budget.line_count(self) -> Int { @moved + @others }

// What the earlier edits were. Each kind changes 200,000 lines.
pub type History = small_sets | small_pins | large_sets

// Who's connected, besides the watchers whose large tables fill the room.
pub type Company = nobody | small_watchers | growing_watchers | stalled_watcher

pub table Axes            | words: Str {
  by_both                 | "department expense"
  by_department           | "department"
  by_expense              | "expense"
  by_department_and_month | "department month"
  by_expense_and_month    | "expense month"
}

pub data Mix { budget: Budget, history: History, axes: Axes, company: Company }

// This is what README.md asks for.
fn memory_for(mix: Mix) -> Setting {
  (moved, line_count) = (mix.budget.moved, mix.budget.line_count())
  is_heavy = mix.company is :small_watchers | :stalled_watcher
  if moved > 25_000 or (is_heavy and (moved > 10_000 or line_count > 40_000)) {
    "1G"
  } else {
    "512M"
  }
}

// Each has a line that stays, so a move between them leaves the whole budget's tables as large.
const regions: List<Text> = ["east".pad_end(126, 'x'), "west".pad_end(126, 'x')]

// A table of these departments is the largest that needs no room.
const team_group: Text = "teams".pad_end(124, 'x')
const team_count = 135
const rent: Text = long_name("rent")

fn team_line(number: Int) -> Text { "{team_group}/{number.zero_pad(3)} {rent}" }

fn fill(port: net.Port, budget: Budget) {
  driver.add_lines(port, team_count, team_line)
  driver.add_lines(port, regions.size, n => "{regions[n]}/s {rent}")
  driver.add_lines(port, budget.moved, n => "{regions[0]}/m {expense(n)}")
  driver.add_lines(port, budget.others, n => wide_line(n, budget.width))

  send_edit(port, "SET * * year 123456789012.34", "OK ")
}

fn make_history(port: net.Port, mix: Mix) {
  match mix.history {
    :small_sets => driver.make_edits(port, 200_000, n => "SET {team_line(n % team_count)} mar {n}")
    :small_pins => driver.make_edits(port, 200_000, n => "PIN {team_line(0)} mar {n}")
    :large_sets => {
      count = 200_000 / mix.budget.line_count()
      driver.make_edits(port, count, n => "SET * * year {n + 1}2345678901234")
    }
  }
}

unique type Watcher { client: Client, may_grow: Bool = false, has_left: Bool = false }

fn gather(port: net.Port, mix: Mix) -> List<Watcher> {
  var clients = start_watchers(port, "* * year {mix.axes.words}", 100), watchers = List<Watcher>()
  if mix.company == :small_watchers {
    small = start_watchers(port, "{team_group} {rent} year department", 900)
    if small.size < 900 { panic("a small table was refused") }
    clients.append(small)
  }

  for client in take clients { watchers.push(Watcher { client }) }
  if mix.company == :growing_watchers {
    growing = start_watchers(port, "{regions[1]} * year {mix.axes.words}", 20)
    for client in take growing { watchers.push(Watcher { client, may_grow: true }) }
  }

  watchers
}

// A round's last edit changes every table. Its others may not.
fn Watcher.follow_round(edit self, last_revision: Int) {
  while not @has_left {
    header = @client.hear(cells_may_go: true).header
    if header.starts_with("CHANGED {last_revision} ") { return }
    @has_left = @may_grow and header == "BYE busy"
    if not (@has_left or header.starts_with("CHANGED ")) { panic("a watcher got {header}") }
  }
}

// A round changes fewer than 200,000 lines, so nobody who follows it is too far behind to be told.
fn play_round(port: net.Port, edit watchers: List<Watcher>, racing: [Text], last: Str) {
  var asker = Client(port)
  asker.send("TABLE * * year")
  revision = asker.hear().revision()
  last_revision = revision + racing.size + 1
  _ = tasks.all(
    () => tasks.each(edit watchers, (_, watcher) => watcher.follow_round(last_revision)),
    () => {
      _ = tasks.map(racing, request => send_edit(port, request, "OK "))
      send_edit(port, last, "OK {last_revision}")
    },
  )
}

pub fn run(port: net.Port, mix: Mix) {
  Console.print("{mix}")
  driver.run_server(port, memory_for(mix), () => {
    fill(port, mix.budget)
    var stalled = Client(port)
    if mix.company == :stalled_watcher {
      axis = if mix.budget.moved > 1 { "expense" } else { "department" }
      stalled.ask("WATCH * * year {axis}", "TABLE ")
    }

    make_history(port, mix)
    var watchers = gather(port, mix)
    (east, west) = ("{regions[0]}/m", "{regions[1]}/m")
    rounds: List<List<Text>> = [
      ["HOLD * * jan", "SET * * year 900000000000000"],
      ["MOVE {east} {west}"],
      ["PIN * * year 800000000000000", "RELEASE * * year"],
      ["MOVE {west} {east}"],
      ["SET * * q3 1234567890123", "SET * * q4 2345678901234"],
    ]
    for at, racing in rounds {
      play_round(port, edit watchers, racing, "PIN * * year {at + 1}00000000000000")
    }
  })
}

fn main() {
  port = settings.port("PORT") else panic("PORT isn't set")
  run(port, Mix {
    budget: :large_department,
    history: :small_sets,
    axes: :by_both,
    company: :growing_watchers,
  })

  run(port, Mix { budget: :wide, history: :small_pins, axes: :by_both, company: :stalled_watcher })
}
