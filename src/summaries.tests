import random
import ./helpers { advance, listing_of, send, state_after, summary_of }

// Returns the department, expense and period of each cell in a table.
fn cells_of(view: Str) -> List<Text> {
  var state = state_after([
    "ADD emea/uk/sales travel/air",
    "ADD emea/uk/sales rent",
    "ADD emea/de travel/rail",
    "ADD emea-hq rent",
  ])
  send(edit state, "TABLE {view}").lines()[1..].map(line => line.words().list()[1..4].join(" "))
}

test "a table has the total and then its parts, one level down" {
  expect cells_of("* * year") == ["* * year"]
  expect cells_of("* * year department") == ["* * year", "emea * year", "emea-hq * year"]
  expect cells_of("emea * mar department") == ["emea * mar", "emea/de * mar", "emea/uk * mar"]
  expect cells_of("* rent q2 month") == ["* rent q2", "* rent apr", "* rent may", "* rent jun"]
}

test "a table with rows and columns has their totals, and no cell where there's no line" {
  expect cells_of("emea travel jan department expense") == [
    "emea travel jan",
    "emea travel/air jan",
    "emea travel/rail jan",
    "emea/de travel jan",
    "emea/de travel/rail jan",
    "emea/uk travel jan",
    "emea/uk travel/air jan",
  ]
}

test "a detail has no parts" {
  expect cells_of("emea-hq rent mar department month") == ["emea-hq rent mar"]
}

test "a table says its revision and how many cells it has" {
  var state = state_after(["ADD uk rent"])
  expect send(edit state, "TABLE uk rent year") == "TABLE 1 1\nCELL uk rent year 0.00 free"
  expect send(edit state, "TABLE u rent year") == "TABLE 1 0"
}

test "a cell says whether none, some or all of its details are held" {
  var state = state_after(["ADD de rent", "ADD uk rent", "HOLD * * jan", "HOLD uk * feb"])
  expect send(edit state, "TABLE * * q1 month").lines()[1..] == [
    "CELL * * q1 0.00 partly_held",
    "CELL * * jan 0.00 held",
    "CELL * * feb 0.00 partly_held",
    "CELL * * mar 0.00 free",
  ]
}

test "a watcher is told of each edit in turn, with just the cells that it changed" {
  var state = state_after(["ADD de rent", "ADD uk rent", "SET * * jan 20"])
  var summary = summary_of(state, "* * jan department")
  for request in ["SET uk rent jan 15", "SET uk rent feb 1", "HOLD de rent year"] {
    expect send(edit state, request).starts_with("OK")
  }

  expect advance(edit summary, state)
    == "CHANGED 4 ann 2\nCELL * * jan 25.00 free\nCELL uk * jan 15.00 free\n"
  expect advance(edit summary, state) is none
  expect advance(edit summary, state)
    == "CHANGED 6 ann 2\nCELL * * jan 25.00 partly_held\nCELL de * jan 10.00 held\n"
}

test "a cell appears with its first line, and goes with its last" {
  var state = state_after(["ADD de rent"])
  var summary = summary_of(state, "* * year department")
  for request in ["ADD uk rent", "REMOVE uk rent"] { _ = send(edit state, request) }

  expect advance(edit summary, state) == "CHANGED 2 ann 1\nCELL uk * year 0.00 free\n"
  expect advance(edit summary, state) == "CHANGED 3 ann 1\nGONE uk * year\n"
  expect listing_of(summary) == listing_of(summary_of(state, "* * year department"))
}

test "a long message comes in pieces, which have each of its cells once and in order" {
  var state = State.new()
  departments = List.filled_by(each(198, 199, 200, 399, 400), n => "d{n.zero_pad(3)}")
  for name in departments { expect send(edit state, "ADD {name} rent").starts_with("OK") }

  cells = departments.map(name => "CELL {name} * jan 0.00 free\n").join("")
  expect listing_of(summary_of(state, "* * jan department"))
    == "TABLE {departments.size} {departments.size + 1}\nCELL * * jan 0.00 free\n{cells}"
}

test "only the cell with a pin's own three words says so, and a watcher hears when that changes" {
  var state = state_after(["ADD uk rent", "HOLD uk rent jan"])
  var summary = summary_of(state, "* * jan department")
  helpers.send_all(edit state, ["PIN uk * jan", "PIN uk rent jan", "PIN uk * q1 3"])
  expect send(edit state, "TABLE * * jan department")
    == "TABLE 5 2\nCELL * * jan 0.00 held\nCELL uk * jan 0.00 held pinned"

  helpers.send_all(edit state, ["UNPIN uk * jan"])
  expect advance(edit summary, state) == "CHANGED 3 ann 1\nCELL uk * jan 0.00 held pinned\n"
  for _ in 4..=5 { expect advance(edit summary, state) is none }
  expect advance(edit summary, state) == "CHANGED 6 ann 1\nCELL uk * jan 0.00 held\n"
}

test "a table needs no more room when its cells are pinned" {
  var state = state_after(["ADD uk rent"])
  bytes = summary_of(state, "* * year department").memory()
  helpers.send_all(edit state, ["PIN * * year", "PIN uk * year"])
  expect summary_of(state, "* * year department").memory() == bytes
}

const some_departments: List<Text> = ["a/x", "a/y", "b/x", "b/y", "c"]

const some_views: List<Text> = [
  "* * year department expense",
  "a * year department expense",
  "b * q1 expense month",
  "c * year expense",
]

fn pick(edit rng: random.Rng, among: [Text]) -> Text { among[rng.below(among.size)] }

test "a table is refused, or given up, exactly when it needs more than its room" (seed: Int) {
  var state = State.new(), rng = random.new(seed)
  for _ in 0..20 {
    view = pick(edit rng, some_views)
    (one, other) = (pick(edit rng, some_departments), pick(edit rng, some_departments))
    request = match rng.below(4) {
      0 => "MOVE {one} {other}"
      1 => "REMOVE {one} e{rng.below(3)}"
      else => "ADD {one} e{rng.below(3)}"
    }

    var snug = summary_of(state, view), cramped = summary_of(state, view)
    _ = send(edit state, request)
    if state.revision == snug.revision { continue }

    needed = summary_of(state, view).memory()
    _ = advance(edit snug, state, needed)
    expect listing_of(snug) == listing_of(summary_of(state, view, needed))
    if needed == 0 { continue }
    expect summary_of(state, view, needed - 1) fails :busy
    expect advance(edit cramped, state, needed - 1) fails :busy
  }
}

test "a move that would fill an empty table is given up before the table is built" {
  var state = State.new()
  for n in 0..100 { helpers.send_all(edit state, ["ADD old e{n}"]) }
  var summary = summary_of(state, "new * year expense")
  helpers.send_all(edit state, ["MOVE old new"])
  expect advance(edit summary, state, 10 * heading_memory(summary.view)) fails :busy
  expect summary.sums.size == 11
}
