// Pinned totals, through a long run of edits, a restart and a race.
import tasks
import server/scenarios
import ./stage {
  add_sample, expect_months, expect_replies, receive, restart_after_power_loss, send, with_server,
}

with scenarios

test "a region keeps its pinned year while money moves within it, and after a power failure" {
  with_server(() => {
    pin_a_region_and_raise_a_month()
    refuse_or_pass_over_the_region()
    set_inside_and_beside_an_inner_pin()
    add_a_line_under_the_pin()
    restart_after_power_loss()
    unpin_the_region()
  })
}

fn pin_a_region_and_raise_a_month() {
  for at, line in ["emea/de travel", "emea/uk rent", "emea/uk travel", "us/ny travel"] {
    expect send("ann", "ADD {line}") == "OK {at + 1}"
  }

  expect send("ann", "SET * * year 4800") == "OK 5"
  _ = send("bo", "WATCH emea * year department")
  expect_replies([("PIN emea * year 1800", "OK 6"), ("PIN emea * year", "OK 6 unchanged")])
  for line in ["emea/de travel", "emea/uk rent", "emea/uk travel"] { expect_months(line, "50.00") }
  expect receive("bo").lines() == [
    "CHANGED 6 ann 3",
    "CELL emea * year 1800.00 free pinned",
    "CELL emea/de * year 600.00 free",
    "CELL emea/uk * year 1200.00 free",
  ]

  expect send("bo", "SET emea/uk travel mar 400").lines() == [
    "OK 7",
    "CHANGED 7 bo 2",
    "CELL emea/de * year 480.00 free",
    "CELL emea/uk * year 1320.00 free",
  ]
  for line in ["emea/de travel", "emea/uk rent"] { expect_months(line, "40.00") }
  expect_months("emea/uk travel", "40.00 40.00 400.00 40.00")
  expect_months("us/ny travel", "100.00")
}

fn refuse_or_pass_over_the_region() {
  expect send("ann", "HOLD emea/uk rent year") == "OK 8"
  expect receive("bo").lines()[1] == "CELL emea * year 1800.00 partly_held pinned"
  expect_replies([
    ("SET emea/uk travel mar 1320.01", "ERR pinned"),
    ("SET emea * year 1700", "ERR pinned"),
    ("PIN emea * year 400", "ERR below_held"),
    ("PINS", "PINS 8 1\nPIN emea * year 1800.00"),
    ("SET emea * year 1800", "OK 8 unchanged"),
    ("SET * * year 4200", "OK 9"),
  ])

  expect_months("us/ny travel", "200.00")
  expect_replies([("SET * travel mar 500", "OK 10"), ("SET * travel mar 439.99", "ERR pinned")])
  expect_months("us/ny travel", "200.00 200.00 60.00 200.00")
  for line in ["emea/de travel", "emea/uk rent"] { expect_months(line, "40.00") }
  expect_months("emea/uk travel", "40.00 40.00 400.00 40.00")
  expect receive("bo") == ""
}

fn set_inside_and_beside_an_inner_pin() {
  expect_replies([
    ("PIN * travel year", "ERR overlaps"),
    ("PIN asia * year", "ERR missing"),
    ("PIN emea/de * q1", "OK 11"),
    ("SET emea/de travel jan 100", "OK 12"),
  ])
  expect_months("emea/de travel", "100.00 10.00 10.00 40.00")
  expect_months("emea/uk travel", "40.00 40.00 400.00 40.00")

  expect send("ann", "SET emea/uk travel mar 600") == "OK 13"
  expect_months("emea/de travel", "100.00 10.00 10.00 30.00")
  expect_months("emea/uk travel", "30.00 30.00 600.00 30.00")

  expect send("ann", "PIN emea/de * q1 240") == "OK 14"
  expect_months("emea/de travel", "200.00 20.00 20.00 27.00")
  expect_months("emea/uk travel", "27.00 27.00 540.00 27.00")

  _ = receive("bo")
  expect send("ann", "SET emea/uk travel mar 599.97") == "OK 15"
  expect_months("emea/de travel", "200.00 20.00 20.00 24.01 24.00")
  expect_months("emea/uk travel", "24.00 24.00 599.97 24.00 24.01 24.01 24.00")
  expect_months("emea/uk rent", "40.00")
  expect_months("us/ny travel", "200.00 200.00 60.00 200.00")
  expect receive("bo").lines() == [
    "CHANGED 15 ann 2",
    "CELL emea/de * year 456.01 free",
    "CELL emea/uk * year 1343.99 partly_held",
  ]
}

fn add_a_line_under_the_pin() {
  expect_replies([
    ("ADD emea/fr travel", "OK 16"),
    ("PIN emea/fr * year", "OK 17"),
    ("REMOVE emea/fr travel", "ERR in_use"),
    ("UNPIN emea/fr * year", "OK 18"),
    ("SET emea/fr travel jan 1080", "OK 19"),
  ])
  expect_months("emea/de travel", "200.00 20.00 20.00 0.00")
  expect_months("emea/fr travel", "1080.00 0.00")
  expect_months("emea/uk travel", "0.00")

  expect send("ann", "SET emea/fr travel jan 760") == "OK 20"
  expect_months("emea/de travel", "200.00 20.00 20.00 10.00")
  expect_months("emea/fr travel", "760.00 10.00")
  expect_months("emea/uk travel", "10.00")
}

fn unpin_the_region() {
  expect send("bo", "WATCH emea * year department").lines() == [
    "TABLE 20 4",
    "CELL emea * year 1800.00 partly_held pinned",
    "CELL emea/de * year 330.00 free",
    "CELL emea/fr * year 870.00 free",
    "CELL emea/uk * year 600.00 partly_held",
  ]
  expect_replies([
    ("PINS", "PINS 20 2\nPIN emea * year 1800.00\nPIN emea/de * q1 240.00"),
    ("UNPIN * * year", "OK 20 unchanged"),
    ("UNPIN emea * year", "OK 21"),
  ])
  expect receive("bo") == "CHANGED 21 ann 1\nCELL emea * year 1800.00 partly_held"
  expect_replies([
    ("SET emea/uk travel mar 110", "OK 22"),
    ("TABLE emea * year", "TABLE 22 1\nCELL emea * year 1900.00 partly_held"),
    ("SET emea/de * q1 250", "ERR pinned"),
  ])
}

test "a pinned cut and a manager's raise, sent at once, leave the region at the cut" {
  with_server(() => {
    add_sample()
    replies = simulate(
      only: [],
      () => tasks.all(
        () => send("ann", "PIN emea * year 1500"),
        () => send("bo", "SET emea/uk travel mar 700"),
      ),
    )

    expect replies is ("OK 4", "OK 5") | ("OK 5", "OK 4")
    march = if replies.1 == "OK 5" { "700.00" } else { "350.00" }
    expect send("cy", "TABLE emea * year") == "TABLE 5 1\nCELL emea * year 1500.00 free pinned"
    expect send("cy", "TABLE emea/uk * mar") == "TABLE 5 1\nCELL emea/uk * mar {march} free"
  })
}
