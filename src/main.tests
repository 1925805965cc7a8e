// These tests run the real main on a simulated network, disk and clock.
import random
import runtime
import tasks
import server/scenarios {
  checkpoint, close, power_loss, send_sigterm, set_disk_fault, start, wait, write_bytes,
}

with scenarios

const staff = ["ann", "bo", "cy", "di"]

fn token_of(name: Str) -> Text { "{name}-0123456789abcdef" }

// Starts the server, and signs each of the staff in on a connection that has their name.
fn with_server(scenario: fn()) {
  tokens = staff.map(name => "{name}:{token_of(name)}").join(",")
  scenarios.run(main, settings: ["--listen", "127.0.0.1:8090", "TOKENS={tokens}"], () => {
    for name in staff { log_in(name) }
    scenario()
  })
}

fn log_in(name: Str) { expect send(name, "LOGIN {token_of(name)}") == "OK {name}" }

fn reconnect(name: Str) {
  close(name)
  log_in(name)
}

// Sends a request on the named connection, which stays open, and returns all that arrives.
fn send(connection: Str, request: Str) -> Text {
  write_bytes(connection, "{request}\n", 10s).bytes().utf8_lossy().trim_end()
}

fn receive(connection: Str) -> Text {
  write_bytes(connection, "", 1s).bytes().utf8_lossy().trim_end()
}

// After this, the revision is 3, and both departments have 100 a month.
fn add_sample() {
  for request in ["ADD emea/de travel", "ADD emea/uk travel", "SET emea * year 2400"] {
    expect send("di", request).starts_with("OK")
  }
}

test "a confirmed edit survives a power failure" {
  with_server(() => {
    expect send("ann", "ADD uk rent") == "OK 1"
    power_loss()
    start([])
    reconnect("bo")
    expect send("bo", "ADD uk rent") == "ERR exists"
    expect send("bo", "ADD uk pay") == "OK 2"
  })
}

test "a line that isn't a command closes the connection, and the lines after it aren't run" {
  with_server(() => {
    reply = write_bytes("ann", "HELLO\nADD uk rent\n", 1s)
    expect reply.bytes() == "ERR unknown\n"
    expect reply.is_closed()
    expect send("bo", "ADD uk rent") == "OK 1"
  })
}

test "a blank line gets no reply, and the connection and its watch go on" {
  with_server(() => {
    requests = "ADD emea/de travel\nWATCH emea * year\n\n  \t\n\r\nSET emea * year 1200"
    expect send("ann", requests).lines() == [
      "OK 1",
      "TABLE 1 1",
      "CELL emea * year 0.00 free",
      "OK 2",
      "CHANGED 2 ann 1",
      "CELL emea * year 1200.00 free",
    ]
    expect send("ann", " ".repeat(1_024)) == ""
    expect send("ann", " ".repeat(1_025)) == "BYE too_long"
  })
}

const assorted_requests: List<Text> = [
  "ADD uk rent",
  "SET * * year 12",
  "SET uk * jan 5",
  "HOLD * * q1",
  "PIN uk * year",
  "PINS",
  "MOVE uk gb",
  "TABLE * * q1 month",
  "WATCH * * year department",
  "UNWATCH",
  "SET",
  "ADD * *",
]

test "blank lines among requests change none of their answers" (seed: Int) {
  var rng = random.new(seed), plain = "", spaced = ""
  for _ in 0..12 {
    request = assorted_requests[rng.below(assorted_requests.size)]
    plain.add("{request}\n")
    for _ in 0..rng.below(3) {
      for _ in 0..rng.below(4) { spaced.add([" ", "\t", "\r"][rng.below(3)]) }
      spaced.add("\n")
    }

    spaced.add("{request}\n")
  }

  expect answers_to(spaced) == answers_to(plain)
}

fn answers_to(requests: Str) -> Text {
  var answers = ""
  with_server(() => {
    answers = write_bytes("ann", requests, 10s).bytes().utf8_lossy()
  })

  answers
}

test "any other unknown line still closes the connection, and so does a blank one before sign-in" {
  with_server(() => {
    unknown = each("add emea/de travel", " \u{b}", "\u{c}", "\u{a0}", "\u{0}")
    reply = write_bytes("ann", "\n{unknown}\nADD emea/uk travel\n", 1s)
    expect reply.bytes() == "ERR unknown\n" and reply.is_closed()
    expect send("bo", "TABLE * * year") == "TABLE 0 0"

    refusal = write_bytes("stranger", "\n", 1s)
    expect refusal.bytes() == "ERR login_first\n" and refusal.is_closed()
  })
}

test "a client is told why its connection ends" {
  with_server(() => {
    expect send("ann", "ADD uk {"x".repeat(2_000)}") == "BYE too_long"
    expect send("bo", "ADD uk rent") == "OK 1"
    send_sigterm()
    expect receive("bo") == "BYE shutdown"
  })
}

test "a request can have 1,024 bytes, and no more" {
  with_server(() => {
    expect send("ann", "ADD uk rent".pad_end(1_024)) == "OK 1"
    expect send("ann", "ADD uk pay".pad_end(1_025)) == "BYE too_long"
  })
}

test "a request that's cut off is never run, whether its client stalls or leaves" {
  with_server(() => {
    add_sample()
    for name in ["ann", "bo", "cy"] { _ = write_bytes(name, "SET * * year 12", 1s) }
    close("cy")
    wait(25s)
    expect send("ann", "00") == "OK 4"
    wait(10s)
    expect write_bytes("bo", "", 1s).is_closed()
    expect send("di", "TABLE * * year") == "TABLE 4 1\nCELL * * year 1200.00 free"
  })
}

test "a client has a minute to sign in, and may then be silent for 12 hours" {
  with_server(() => {
    expect receive("stranger") == ""
    wait(55s)
    expect receive("stranger") == ""
    wait(10s)
    expect receive("stranger") == "BYE idle"

    wait(11h + 55m)
    expect send("ann", "ADD uk rent") == "OK 1"
    wait(10m)
    expect receive("bo") == "BYE idle"
  })
}

test "nothing is run for a client that hasn't signed in" {
  with_server(() => {
    (first_line, reason) = each(
      ("ADD uk pay", "login_first"),
      ("LOGIN", "login_first"),
      ("LOGIN ann", "denied"),
      ("LOGIN {token_of("eve")}", "denied"),
    )
    reply = write_bytes("stranger", "{first_line}\nADD uk rent\n", 1s)
    expect reply.bytes() == "ERR {reason}\n"
    expect reply.is_closed()
    expect send("ann", "ADD uk rent") == "OK 1"
  })
}

test "the server won't start with a name that would break up a line of the protocol" {
  with_server(() => {
    send_sigterm()
    since = checkpoint()
    start(["TOKENS=ann lee:{token_of("ann")}"])
    expect since.exit_codes() == [2]
  })
}

test "an executive's cut and a manager's raise, sent at once, happen one after the other" {
  with_server(() => {
    add_sample()
    replies = simulate(
      only: [],
      () => tasks.all(
        () => send("ann", "SET emea * year 1500"),
        () => send("bo", "SET emea/uk travel mar 700"),
      ),
    )

    (year, march) = if replies == ("OK 4", "OK 5") {
      ("2137.50", "700.00")
    } else {
      ("1500.00", "350.00")
    }

    expect replies is ("OK 4", "OK 5") | ("OK 5", "OK 4")
    expect send("cy", "TABLE emea * year").contains(" year {year}")
    expect send("cy", "TABLE emea/uk travel mar").contains(" mar {march}")
  })
}

test "each watcher gets the changes to its own table, and whose edit made them" {
  with_server(() => {
    add_sample()
    expect send("cy", "WATCH emea * year").lines() == ["TABLE 3 1", "CELL emea * year 2400.00 free"]
    expect send("di", "WATCH emea/de * q1 month").starts_with("TABLE 3 4\n")

    expect send("bo", "SET emea/uk travel mar 700") == "OK 4"
    expect send("ann", "SET emea * mar 400") == "OK 5"
    expect receive("cy").lines() == [
      "CHANGED 4 bo 1",
      "CELL emea * year 3000.00 free",
      "CHANGED 5 ann 1",
      "CELL emea * year 2600.00 free",
    ]
    expect receive("di").lines()
      == ["CHANGED 5 ann 2", "CELL emea/de * q1 250.00 free", "CELL emea/de * mar 50.00 free"]
  })
}

test "an editor who watches gets the reply and then the change, before the next reply" {
  with_server(() => {
    add_sample()
    expect send("ann", "WATCH * * jan\nSET * * jan 5\nSET * * jan 5\nHOLD * * q1\nSET * * jan 6")
        .lines()
      == [
        "TABLE 3 1",
        "CELL * * jan 200.00 free",
        "OK 4",
        "CHANGED 4 ann 1",
        "CELL * * jan 5.00 free",
        "OK 4 unchanged",
        "OK 5",
        "CHANGED 5 ann 1",
        "CELL * * jan 5.00 held",
        "ERR held",
      ]
  })
}

test "a watch lasts through silence, until another one or UNWATCH ends it" {
  with_server(() => {
    add_sample()
    _ = send("cy", "WATCH * * jan")
    _ = send("cy", "WATCH * * feb")
    expect send("cy", "WATCH * * never") == "ERR bad"
    wait(13h)
    expect receive("ann") == "BYE idle"

    reconnect("ann")
    expect send("ann", "SET * * q1 3") == "OK 4"
    expect receive("cy") == "CHANGED 4 ann 1\nCELL * * feb 1.00 free"
    expect send("cy", "UNWATCH") == "OK"
    expect send("ann", "SET * * q1 6") == "OK 5"
    expect receive("cy") == ""
  })
}

test "edits that are sent at once reach a watcher one by one, each under its own editor's name" {
  with_server(() => {
    add_sample()
    _ = send("di", "WATCH * * year")
    editors = staff[..3]
    replies =
      simulate(only: [], () => tasks.map_index(3, at => send(editors[at], "SET * * year {at}")))

    expected = List.filled_by(3, step => {
      at = replies.find("OK {4 + step}") else panic("each edit has a revision of its own")
      "CHANGED {4 + step} {editors[at]} 1\nCELL * * year {at}.00 free"
    })

    expect receive("di") == expected.join("\n")
  })
}

test "a hold and a cut that are sent at once never move the figure after it's held" {
  with_server(() => {
    add_sample()
    replies = simulate(
      only: [],
      () => tasks.all(
        () => send("ann", "SET emea * year 1200"),
        () => send("bo", "HOLD emea/uk * year"),
      ),
    )

    expect replies is ("OK 4", "OK 5") | ("OK 5", "OK 4")
    uk = if replies.1 == "OK 4" { "1200.00" } else { "600.00" }
    expect send("cy", "TABLE emea/uk * year") == "TABLE 5 1\nCELL emea/uk * year {uk} held"
  })
}

test "a watcher who stops reading holds nobody up, and misses nothing" {
  with_server(() => {
    long_name = "x".repeat(100)
    for number in 0..20 {
      expect send("ann", "ADD {long_name}{number} {long_name}").starts_with("OK")
    }

    _ = send("cy", "WATCH * {long_name} year department month")

    // Each of these sends the watcher over 50 KB.
    for round in 1..=5 {
      expect send(staff[round % 2], "SET * * year {240 * round}") == "OK {20 + round}"
    }

    expect receive("cy").lines().filter(line => not line.starts_with("CELL")).join("\n")
      == List.filled_by(5, at => "CHANGED {21 + at} {staff[(at + 1) % 2]} 273").join("\n")
  })
}

test "a watch that begins among racing edits hears of each one after its table" {
  with_server(() => {
    add_sample()
    if each(true, false) { _ = send("di", "WATCH * * jan") }
    (table, _, _) = simulate(
      only: [],
      () => tasks.all(
        () => send("cy", "WATCH * * year"),
        () => send("ann", "SET * * year 1\nSET * * year 2"),
        () => send("bo", "SET * * year 3\nSET * * year 4"),
      ),
    )

    headers = "{table}\n{receive("cy")}".lines()
      .filter(line => not line.starts_with("CELL"))
      .map(line => line.words().list()[..2].join(" "))
    first = 8 - headers.size
    expect headers == List.filled_by(
      headers.size,
      at => "{if at == 0 { "TABLE" } else { "CHANGED" }} {first + at}",
    )
  })
}

test "a watcher who leaves its messages unread for a minute is dropped" {
  with_server(() => {
    long_name = "x".repeat(100)
    for number in 0..20 {
      expect send("ann", "ADD {long_name}{number} {long_name}").starts_with("OK")
    }

    _ = send("cy", "WATCH * {long_name} year department month")
    for round in 1..=5 {
      expect send("bo", "SET * * year {240 * round}") == "OK {20 + round}"
    }

    wait(2m)
    expect write_bytes("cy", "", 1s).is_closed()
    expect send("bo", "SET * * year 0") == "OK 26"
  })
}

test "an edit that can't be saved is never shown, even when another takes its revision" {
  with_server(() => {
    add_sample()
    _ = send("cy", "WATCH * * year")
    set_disk_fault(:full)
    expect send("ann", "SET * * year 1") == "ERR not_saved"
    expect send("di", "TABLE * * year") == "TABLE 3 1\nCELL * * year 2400.00 free"
    expect receive("cy") == ""

    set_disk_fault(:ok)
    expect send("bo", "SET * * year 2") == "OK 4"
    expect receive("cy") == "CHANGED 4 bo 1\nCELL * * year 2.00 free"
  })
}

test "holds survive a restart, and watching works after one" {
  with_server(() => {
    add_sample()
    expect send("ann", "HOLD emea/uk * year") == "OK 4"
    power_loss()
    start([])
    for name in ["bo", "cy"] { reconnect(name) }

    expect send("cy", "WATCH emea/de * year") == "TABLE 4 1\nCELL emea/de * year 1200.00 free"
    expect send("bo", "SET * * year 1500") == "OK 5"
    expect receive("cy") == "CHANGED 5 bo 1\nCELL emea/de * year 300.00 free"
  })
}

// This runs many times, each with a different fault inside `simulate`: a crash, a power loss, a
// full disk or a failed sync, at each write and sync in turn.
test "whatever fails, a spread happens whole or not at all, and is kept if anyone heard of it" {
  with_server(() => {
    add_sample()
    _ = send("cy", "WATCH * * year")
    (reply, news) =
      simulate(() => tasks.all(() => send("ann", "SET * * year 600"), () => receive("cy")))

    reconnect("bo")
    was_saved = has_spread()
    wait(1s)  // An edit whose reply was lost may still be on its way to the disk.
    is_saved = has_spread()
    if was_saved { expect is_saved } else { expect reply != "OK 4" and not news.contains("600.00") }
    if is_saved { expect reply != "ERR not_saved" }
  })
}

// Expects the budget to have all of that spread or none of it, and returns which.
fn has_spread() -> Bool {
  listing = send("bo", "TABLE emea * year department")
  is_saved = listing.starts_with("TABLE 4")
  (revision, total, half) = if is_saved { (4, 600, 300) } else { (3, 2400, 1200) }
  expect listing.lines() == [
    "TABLE {revision} 3",
    "CELL emea * year {total}.00 free",
    "CELL emea/de * year {half}.00 free",
    "CELL emea/uk * year {half}.00 free",
  ]
  is_saved
}

test "whatever fails, an edit isn't called unchanged because of another that's then lost" {
  with_server(() => {
    add_sample()
    replies = simulate(() => tasks.map(staff[..2], name => send(name, "HOLD * * year")))

    reconnect("cy")
    if replies.any(reply => reply.starts_with("OK")) {
      expect send("cy", "TABLE * * year") == "TABLE 4 1\nCELL * * year 2400.00 held"
    }
  })
}

test "an edit whose sync fails is never shown, and the next goes under its own editor's name" {
  with_server(() => {
    add_sample()
    _ = send("cy", "WATCH * * year")
    set_disk_fault(:error)
    expect send("ann", "SET * * year 1") == "ERR maybe_saved"
    expect receive("cy") == ""

    set_disk_fault(:ok)
    wait(20s)
    expect send("bo", "SET * * year 2") == "OK 4"
    expect receive("cy") == "CHANGED 4 bo 1\nCELL * * year 2.00 free"
  })
}

test "while the budget itself fills the memory, a new watch or line is refused and an old watch lasts" {
  with_server(() => {
    // The last edit is small, so forgetting it doesn't make up for a new line.
    expect_replies([
      ("ADD de rent", "OK 1"),
      ("SET * * year 2400", "OK 2"),
      ("ADD uk rent", "OK 3"),
    ])
    _ = send("cy", "WATCH * * year")
    runtime.simulate_memory_shortage(true)
    expect send("cy", "WATCH * * jan") == "ERR busy"
    expect send("ann", "ADD hq rent") == "ERR not_saved"

    runtime.simulate_memory_shortage(false)
    expect send("ann", "SET * * year 12") == "OK 4"
    expect receive("cy") == "CHANGED 4 ann 1\nCELL * * year 12.00 free"
  })
}

// ## Pins

fn expect_replies(steps: [(Str, Str)]) {
  for (request, reply) in steps { expect send("ann", request) == reply }
}

// Expects a line's months to be these, with the last repeated to the end of the year.
fn expect_months(line: Str, first_months: Str) {
  cells = send("ann", "TABLE {line} year month")
  expected = first_months.words().list()
  expect cells.lines()[2..].map(cell => cell.words().list()[4])
    == List.filled_by(12, month => expected[min(month, expected.size - 1)])
}

test "a region keeps its pinned year while money moves within it, and after a power failure" {
  with_server(() => pin_and_unpin_a_region())
}

fn pin_and_unpin_a_region() {
  pin_a_region_and_raise_a_month()
  refuse_or_pass_over_the_region()
  move_money_around_an_inner_pin()
  add_a_line_under_the_pin()
  power_loss()
  start([])
  for name in ["ann", "bo"] { reconnect(name) }
  unpin_the_region()
}

fn pin_a_region_and_raise_a_month() {
  for at, line in ["emea/de travel", "emea/uk rent", "emea/uk travel", "us/ny travel"] {
    expect send("ann", "ADD {line}") == "OK {at + 1}"
  }

  expect send("ann", "SET * * year 4800") == "OK 5"
  _ = send("bo", "WATCH emea * year department")
  expect_replies([("PIN emea * year 1800", "OK 6"), ("PIN emea * year", "OK 6 unchanged")])
  for line in ["emea/de travel", "emea/uk rent", "emea/uk travel"] { expect_months(line, "50.00") }
  expect receive("bo").lines() == [
    "CHANGED 6 ann 3",
    "CELL emea * year 1800.00 free pinned",
    "CELL emea/de * year 600.00 free",
    "CELL emea/uk * year 1200.00 free",
  ]

  expect send("bo", "SET emea/uk travel mar 400").lines() == [
    "OK 7",
    "CHANGED 7 bo 2",
    "CELL emea/de * year 480.00 free",
    "CELL emea/uk * year 1320.00 free",
  ]
  for line in ["emea/de travel", "emea/uk rent"] { expect_months(line, "40.00") }
  expect_months("emea/uk travel", "40.00 40.00 400.00 40.00")
  expect_months("us/ny travel", "100.00")
}

fn refuse_or_pass_over_the_region() {
  expect send("ann", "HOLD emea/uk rent year") == "OK 8"
  expect receive("bo").lines()[1] == "CELL emea * year 1800.00 partly_held pinned"
  expect_replies([
    ("SET emea/uk travel mar 1320.01", "ERR pinned"),
    ("SET emea * year 1700", "ERR pinned"),
    ("PIN emea * year 400", "ERR below_held"),
    ("PINS", "PINS 8 1\nPIN emea * year 1800.00"),
    ("SET emea * year 1800", "OK 8 unchanged"),
    ("SET * * year 4200", "OK 9"),
  ])

  expect_months("us/ny travel", "200.00")
  expect_replies([("SET * travel mar 500", "OK 10"), ("SET * travel mar 439.99", "ERR pinned")])
  expect_months("us/ny travel", "200.00 200.00 60.00 200.00")
  for line in ["emea/de travel", "emea/uk rent"] { expect_months(line, "40.00") }
  expect_months("emea/uk travel", "40.00 40.00 400.00 40.00")
  expect receive("bo") == ""
}

fn move_money_around_an_inner_pin() {
  expect_replies([
    ("PIN * travel year", "ERR overlaps"),
    ("PIN asia * year", "ERR missing"),
    ("PIN emea/de * q1", "OK 11"),
    ("SET emea/de travel jan 100", "OK 12"),
  ])
  expect_months("emea/de travel", "100.00 10.00 10.00 40.00")
  expect_months("emea/uk travel", "40.00 40.00 400.00 40.00")

  expect send("ann", "SET emea/uk travel mar 600") == "OK 13"
  expect_months("emea/de travel", "100.00 10.00 10.00 30.00")
  expect_months("emea/uk travel", "30.00 30.00 600.00 30.00")

  expect send("ann", "PIN emea/de * q1 240") == "OK 14"
  expect_months("emea/de travel", "200.00 20.00 20.00 27.00")
  expect_months("emea/uk travel", "27.00 27.00 540.00 27.00")

  _ = receive("bo")
  expect send("ann", "SET emea/uk travel mar 599.97") == "OK 15"
  expect_months("emea/de travel", "200.00 20.00 20.00 24.01 24.00")
  expect_months("emea/uk travel", "24.00 24.00 599.97 24.00 24.01 24.01 24.00")
  expect_months("emea/uk rent", "40.00")
  expect_months("us/ny travel", "200.00 200.00 60.00 200.00")
  expect receive("bo").lines() == [
    "CHANGED 15 ann 2",
    "CELL emea/de * year 456.01 free",
    "CELL emea/uk * year 1343.99 partly_held",
  ]
}

fn add_a_line_under_the_pin() {
  expect_replies([
    ("ADD emea/fr travel", "OK 16"),
    ("PIN emea/fr * year", "OK 17"),
    ("REMOVE emea/fr travel", "ERR in_use"),
    ("UNPIN emea/fr * year", "OK 18"),
    ("SET emea/fr travel jan 1080", "OK 19"),
  ])
  expect_months("emea/de travel", "200.00 20.00 20.00 0.00")
  expect_months("emea/fr travel", "1080.00 0.00")
  expect_months("emea/uk travel", "0.00")

  expect send("ann", "SET emea/fr travel jan 760") == "OK 20"
  expect_months("emea/de travel", "200.00 20.00 20.00 10.00")
  expect_months("emea/fr travel", "760.00 10.00")
  expect_months("emea/uk travel", "10.00")
}

fn unpin_the_region() {
  expect send("bo", "WATCH emea * year department").lines() == [
    "TABLE 20 4",
    "CELL emea * year 1800.00 partly_held pinned",
    "CELL emea/de * year 330.00 free",
    "CELL emea/fr * year 870.00 free",
    "CELL emea/uk * year 600.00 partly_held",
  ]
  expect_replies([
    ("PINS", "PINS 20 2\nPIN emea * year 1800.00\nPIN emea/de * q1 240.00"),
    ("UNPIN * * year", "OK 20 unchanged"),
    ("UNPIN emea * year", "OK 21"),
  ])
  expect receive("bo") == "CHANGED 21 ann 1\nCELL emea * year 1800.00 partly_held"
  expect_replies([
    ("SET emea/uk travel mar 110", "OK 22"),
    ("TABLE emea * year", "TABLE 22 1\nCELL emea * year 1900.00 partly_held"),
    ("SET emea/de * q1 250", "ERR pinned"),
  ])
}

test "a pinned cut and a manager's raise, sent at once, leave the region at the cut" {
  with_server(() => {
    add_sample()
    replies = simulate(
      only: [],
      () => tasks.all(
        () => send("ann", "PIN emea * year 1500"),
        () => send("bo", "SET emea/uk travel mar 700"),
      ),
    )

    expect replies is ("OK 4", "OK 5") | ("OK 5", "OK 4")
    march = if replies.1 == "OK 5" { "700.00" } else { "350.00" }
    expect send("cy", "TABLE emea * year") == "TABLE 5 1\nCELL emea * year 1500.00 free pinned"
    expect send("cy", "TABLE emea/uk * mar") == "TABLE 5 1\nCELL emea/uk * mar {march} free"
  })
}

test "whatever fails, a PIN's spread and its pin are saved together or not at all" {
  with_server(() => {
    add_sample()
    reply = simulate(() => send("ann", "PIN * * year 600"))

    reconnect("bo")
    if reply == "OK 4" { expect has_spread() }
    wait(1s)  // An edit whose reply was lost may still be on its way to the disk.
    is_saved = has_spread()
    expect send("bo", "PINS") == if is_saved { "PINS 4 1\nPIN * * year 600.00" } else { "PINS 3 0" }
    if is_saved { expect reply != "ERR not_saved" }
  })
}

// ## Moves

test "departments are renamed and change regions, and stay so after a power failure" {
  with_server(() => {
    pin_and_unpin_a_region()
    _ = receive("bo")
    rename_a_department_and_move_another()
    refuse_moves_and_make_room_for_a_team()
    reuse_the_old_name()
    power_loss()
    start([])
    reconnect("ann")
    expect send("ann", "TABLE * * year department").lines() == [
      "TABLE 30 3",
      "CELL * * year 6640.00 partly_held",
      "CELL emea * year 1200.00 free",
      "CELL us * year 5440.00 partly_held",
    ]
    expect_year("us/uk rent", "480.00 held")
    expect send("ann", "TABLE emea/fr * year") == "TABLE 30 0"
  })
}

fn expect_year(heading: Str, shown: Str) {
  expect send("ann", "TABLE {heading} year").lines()[1..] == ["CELL {heading} year {shown}"]
}

fn rename_a_department_and_move_another() {
  expect send("ann", "MOVE emea/fr emea/france") == "OK 23"
  expect receive("bo").lines()
    == ["CHANGED 23 ann 2", "GONE emea/fr * year", "CELL emea/france * year 870.00 free"]
  expect_months("emea/france travel", "760.00 10.00")

  expect send("ann", "MOVE emea/uk us/uk") == "OK 24"
  expect receive("bo").lines()
    == ["CHANGED 24 ann 2", "CELL emea * year 1200.00 free", "GONE emea/uk * year"]
  expect_year("us *", "2960.00 partly_held")
  expect_year("* *", "4160.00 partly_held")
  expect send("ann", "SET us/uk rent year 500") == "ERR held"
}

fn refuse_moves_and_make_room_for_a_team() {
  expect_replies([
    ("MOVE us/uk", "ERR args"),
    ("MOVE us/uk *", "ERR bad"),
    ("MOVE emea/uk emea/gb", "ERR missing"),
    ("MOVE us americas", "ERR missing"),
    ("MOVE us/uk us/ny", "ERR exists"),
    ("MOVE us/uk us", "ERR nested"),
    ("MOVE us/uk us/ny/uk", "ERR nested"),
    ("MOVE us/uk us/uk", "OK 24 unchanged"),
    ("MOVE us/ny us/ny/sales", "OK 25"),
    ("ADD us/ny/ops travel", "OK 26"),
    ("MOVE us/ny/sales us/ny", "ERR nested"),
    ("MOVE us/ny/ops us/ops", "OK 27"),
    ("MOVE us/ny/sales us/ny", "OK 28"),
  ])
  expect receive("bo") == ""
}

fn reuse_the_old_name() {
  expect send("ann", "ADD emea/uk travel") == "OK 29"
  expect receive("bo") == "CHANGED 29 ann 1\nCELL emea/uk * year 0.00 free"
  expect send("ann", "SET us * year 5440") == "OK 30"
  expect_year("us/ny *", "4520.00 free")
  expect_year("us/ops *", "0.00 free")
  expect_year("us/uk rent", "480.00 held")
  expect_year("us/uk travel", "440.00 free")
}

test "of two moves and a pin that are sent at once, only those that still can happen do" {
  with_server(() => {
    add_sample()
    replies = simulate(
      only: [],
      () => tasks.all(
        () => send("ann", "MOVE emea/uk uk"),
        () => send("bo", "MOVE emea/de uk"),
        () => send("cy", "PIN emea * year"),
      ),
    )

    (revision, emea) = match replies {
      ("ERR pinned", "ERR pinned", "OK 4") => (4, "2400.00")
      ("OK 4", "ERR exists", "OK 5") | ("ERR exists", "OK 4", "OK 5") => (5, "1200.00")
      else => panic("no order of the three gives {replies}")
    }

    expect send("di", "PINS") == "PINS {revision} 1\nPIN emea * year {emea}"
    expect_year("emea *", "{emea} free pinned")
    expect_year("* *", "2400.00 free")
  })
}

test "whatever fails, a move takes all of its lines or none, and is kept if anyone heard of it" {
  with_server(() => {
    add_sample()
    expect_replies([("ADD emea/uk rent", "OK 4"), ("HOLD emea/uk travel year", "OK 5")])
    _ = send("cy", "WATCH * * year department")
    (reply, news) =
      simulate(() => tasks.all(() => send("ann", "MOVE emea/uk emea2"), () => receive("cy")))

    reconnect("bo")
    if reply == "OK 6" or news.contains("emea2") { expect has_moved() }
    wait(1s)  // An edit whose reply was lost may still be on its way to the disk.
    if has_moved() { expect reply != "ERR not_saved" }
  })
}

// Expects the department's lines to be under just one of its names, and returns if it's the new
// one.
fn has_moved() -> Bool {
  listing = send("bo", "TABLE emea/uk * year expense\nTABLE emea2 * year expense")
  is_moved = listing.starts_with("TABLE 6")
  cells = "CELL uk * year 1200.00 partly_held\nCELL uk rent year 0.00 free\n"
    + "CELL uk travel year 1200.00 held"
  expect listing
    == if is_moved {
      "TABLE 6 0\nTABLE 6 3\n{cells.replace("uk", "emea2")}"
    } else {
      "TABLE 5 3\n{cells.replace("uk", "emea/uk")}\nTABLE 5 0"
    }

  is_moved
}
