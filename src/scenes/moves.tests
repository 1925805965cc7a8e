// Departments that move, through a run of edits, a race and crashes.
import tasks
import server/scenarios { wait }
import ./stage {
  add_sample, expect_months, expect_replies, expect_year, receive, reconnect,
  restart_after_power_loss, send, with_server,
}

with scenarios

test "departments are renamed and change regions, and stay so after a power failure" {
  with_server(() => {
    add_two_regions()
    restart_after_power_loss()  // Moves have to work on lines that were loaded from the disk.
    expect send("bo", "WATCH emea * year department").starts_with("TABLE 10 4\n")
    rename_a_department_and_move_another()
    refuse_moves_and_make_room_for_a_team()
    reuse_the_old_name()
    restart_after_power_loss()
    expect send("ann", "TABLE * * year department").lines() == [
      "TABLE 18 3",
      "CELL * * year 8600.00 partly_held",
      "CELL emea * year 2600.00 free",
      "CELL us * year 6000.00 partly_held",
    ]
    expect_year("us/uk rent", "1200.00 held")
    expect send("ann", "TABLE emea/fr * year") == "TABLE 18 0"
  })
}

// Each line has 100.00 a month, but for emea/fr's January. So emea has 5000.00, and us has 1200.00.
fn add_two_regions() {
  expect_replies([
    ("ADD emea/de travel", "OK 1"),
    ("ADD emea/fr travel", "OK 2"),
    ("ADD emea/uk rent", "OK 3"),
    ("ADD emea/uk travel", "OK 4"),
    ("ADD us/ny travel", "OK 5"),
    ("SET emea * year 4800", "OK 6"),
    ("SET us * year 1200", "OK 7"),
    ("SET emea/fr travel jan 300", "OK 8"),
    ("HOLD emea/uk rent year", "OK 9"),
    ("PIN emea/de * q1", "OK 10"),
  ])
}

fn rename_a_department_and_move_another() {
  expect send("ann", "MOVE emea/fr emea/france") == "OK 11"
  expect receive("bo").lines()
    == ["CHANGED 11 ann 2", "GONE emea/fr * year", "CELL emea/france * year 1400.00 free"]
  expect_months("emea/france travel", "300.00 100.00")

  expect send("ann", "MOVE emea/uk us/uk") == "OK 12"
  expect receive("bo").lines()
    == ["CHANGED 12 ann 2", "CELL emea * year 2600.00 free", "GONE emea/uk * year"]
  expect_year("us *", "3600.00 partly_held")
  expect_year("* *", "6200.00 partly_held")
  expect send("ann", "SET us/uk rent year 500") == "ERR held"
}

fn refuse_moves_and_make_room_for_a_team() {
  expect_replies([
    ("MOVE us/uk", "ERR args"),
    ("MOVE us/uk *", "ERR bad"),
    ("MOVE emea/uk emea/gb", "ERR missing"),
    ("MOVE us americas", "ERR missing"),
    ("MOVE us/uk us/ny", "ERR exists"),
    ("MOVE us/uk us", "ERR nested"),
    ("MOVE us/uk us/ny/uk", "ERR nested"),
    ("MOVE us/uk us/uk", "OK 12 unchanged"),
    ("MOVE us/ny us/ny/sales", "OK 13"),
    ("ADD us/ny/ops travel", "OK 14"),
    ("MOVE us/ny/sales us/ny", "ERR nested"),
    ("MOVE us/ny/ops us/ops", "OK 15"),
    ("MOVE us/ny/sales us/ny", "OK 16"),
  ])
  expect receive("bo") == ""
}

fn reuse_the_old_name() {
  expect send("ann", "ADD emea/uk travel") == "OK 17"
  expect receive("bo") == "CHANGED 17 ann 1\nCELL emea/uk * year 0.00 free"
  expect send("ann", "SET us * year 6000") == "OK 18"
  expect_year("us/ny *", "2400.00 free")
  expect_year("us/ops *", "0.00 free")
  expect_year("us/uk rent", "1200.00 held")
  expect_year("us/uk travel", "2400.00 free")
}

test "a department that moves into a held region stays free, and takes all of its next cut" {
  with_server(() => {
    add_sample()
    expect_replies([
      ("ADD us/ny travel", "OK 4"),
      ("SET us * year 1200", "OK 5"),
      ("HOLD emea * year", "OK 6"),
      ("MOVE us/ny emea/ny", "OK 7"),
    ])
    expect_year("emea *", "3600.00 partly_held")

    expect send("ann", "SET emea * year 3000") == "OK 8"
    for heading in ["emea/de *", "emea/uk *"] { expect_year(heading, "1200.00 held") }
    expect_year("emea/ny *", "600.00 free")
  })
}

test "of two moves and a pin that are sent at once, only those that still can happen do" {
  with_server(() => {
    add_sample()
    replies = simulate(
      only: [],
      () => tasks.all(
        () => send("ann", "MOVE emea/uk uk"),
        () => send("bo", "MOVE emea/de uk"),
        () => send("cy", "PIN emea * year"),
      ),
    )

    (revision, emea) = match replies {
      ("ERR pinned", "ERR pinned", "OK 4") => (4, "2400.00")
      ("OK 4", "ERR exists", "OK 5") | ("ERR exists", "OK 4", "OK 5") => (5, "1200.00")
      else => panic("no order of the three gives {replies}")
    }

    expect send("di", "PINS") == "PINS {revision} 1\nPIN emea * year {emea}"
    expect_year("emea *", "{emea} free pinned")
    expect_year("* *", "2400.00 free")
  })
}

test "whatever fails, a move takes all of its lines or none, and is kept if anyone heard of it" {
  with_server(() => {
    add_sample()
    expect_replies([("ADD emea/uk rent", "OK 4"), ("HOLD emea/uk travel year", "OK 5")])
    _ = send("cy", "WATCH * * year department")
    (reply, news) =
      simulate(() => tasks.all(() => send("ann", "MOVE emea/uk emea2"), () => receive("cy")))

    reconnect("bo")
    if reply == "OK 6" or news.contains("emea2") { expect has_moved() }
    wait(1s)  // An edit whose reply was lost may still be on its way to the disk.
    if has_moved() { expect reply != "ERR not_saved" }
  })
}

// Expects the department's lines to be under just one of its names, and returns if it's the new
// one.
fn has_moved() -> Bool {
  listing = send("bo", "TABLE emea/uk * year expense\nTABLE emea2 * year expense")
  is_moved = listing.starts_with("TABLE 6")
  cells = "CELL uk * year 1200.00 partly_held\nCELL uk rent year 0.00 free\n"
    + "CELL uk travel year 1200.00 held"
  expect listing
    == if is_moved {
      "TABLE 6 0\nTABLE 6 3\n{cells.replace("uk", "emea2")}"
    } else {
      "TABLE 5 3\n{cells.replace("uk", "emea/uk")}\nTABLE 5 0"
    }

  is_moved
}
