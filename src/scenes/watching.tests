// What a watcher is sent, and how long its watch lasts.
import runtime
import tasks
import server/scenarios { wait, write_bytes }
import ./stage { add_sample, expect_replies, receive, reconnect, send, staff, with_server }

with scenarios

test "each watcher gets the changes to its own table, and whose edit made them" {
  with_server(() => {
    add_sample()
    expect send("cy", "WATCH emea * year").lines() == ["TABLE 3 1", "CELL emea * year 2400.00 free"]
    expect send("di", "WATCH emea/de * q1 month").starts_with("TABLE 3 4\n")

    expect send("bo", "SET emea/uk travel mar 700") == "OK 4"
    expect send("ann", "SET emea * mar 400") == "OK 5"
    expect receive("cy").lines() == [
      "CHANGED 4 bo 1",
      "CELL emea * year 3000.00 free",
      "CHANGED 5 ann 1",
      "CELL emea * year 2600.00 free",
    ]
    expect receive("di").lines()
      == ["CHANGED 5 ann 2", "CELL emea/de * q1 250.00 free", "CELL emea/de * mar 50.00 free"]
  })
}

test "an editor who watches gets the reply and then the change, before the next reply" {
  with_server(() => {
    add_sample()
    expect send("ann", "WATCH * * jan\nSET * * jan 5\nSET * * jan 5\nHOLD * * q1\nSET * * jan 6")
        .lines()
      == [
        "TABLE 3 1",
        "CELL * * jan 200.00 free",
        "OK 4",
        "CHANGED 4 ann 1",
        "CELL * * jan 5.00 free",
        "OK 4 unchanged",
        "OK 5",
        "CHANGED 5 ann 1",
        "CELL * * jan 5.00 held",
        "ERR held",
      ]
  })
}

test "a watch lasts through silence, until another one or UNWATCH ends it" {
  with_server(() => {
    add_sample()
    _ = send("cy", "WATCH * * jan")
    _ = send("cy", "WATCH * * feb")
    expect send("cy", "WATCH * * never") == "ERR bad"
    wait(13h)
    expect receive("ann") == "BYE idle"

    reconnect("ann")
    expect send("ann", "SET * * q1 3") == "OK 4"
    expect receive("cy") == "CHANGED 4 ann 1\nCELL * * feb 1.00 free"
    expect send("cy", "UNWATCH") == "OK"
    expect send("ann", "SET * * q1 6") == "OK 5"
    expect receive("cy") == ""
  })
}

test "a watcher who asks for another table goes on watching the first" {
  with_server(() => {
    add_sample()
    _ = send("bo", "WATCH emea * jan")
    expect send("bo", "TABLE emea * feb") == "TABLE 3 1\nCELL emea * feb 200.00 free"
    expect send("ann", "SET emea * q1 300") == "OK 4"
    expect receive("bo") == "CHANGED 4 ann 1\nCELL emea * jan 100.00 free"
  })
}

test "edits that are sent at once reach a watcher one by one, each under its own editor's name" {
  with_server(() => {
    add_sample()
    _ = send("di", "WATCH * * year")
    editors = staff[..3]
    replies =
      simulate(only: [], () => tasks.map_index(3, at => send(editors[at], "SET * * year {at}")))

    expected = List.filled_by(3, step => {
      at = replies.find("OK {4 + step}") else panic("each edit has a revision of its own")
      "CHANGED {4 + step} {editors[at]} 1\nCELL * * year {at}.00 free"
    })

    expect receive("di") == expected.join("\n")
  })
}

test "a watch that begins among racing edits hears of each one after its table" {
  with_server(() => {
    add_sample()
    if each(true, false) { _ = send("di", "WATCH * * jan") }
    (table, _, _) = simulate(
      only: [],
      () => tasks.all(
        () => send("cy", "WATCH * * year"),
        () => send("ann", "SET * * year 1\nSET * * year 2"),
        () => send("bo", "SET * * year 3\nSET * * year 4"),
      ),
    )

    headers = "{table}\n{receive("cy")}".lines()
      .filter(line => not line.starts_with("CELL"))
      .map(line => line.words().list()[..2].join(" "))
    first = 8 - headers.size
    expect headers == List.filled_by(
      headers.size,
      at => "{if at == 0 { "TABLE" } else { "CHANGED" }} {first + at}",
    )
  })
}

// Has cy watch, and read nothing of the next five edits, which bo and ann take turns to make. They
// are revisions 21 to 25, and each sends cy over 50 KB.
fn stall_a_watcher() {
  long_name = "x".repeat(100)
  for number in 0..20 {
    expect send("ann", "ADD {long_name}{number} {long_name}").starts_with("OK")
  }

  _ = send("cy", "WATCH * {long_name} year department month")
  for round in 1..=5 {
    expect send(staff[round % 2], "SET * * year {240 * round}") == "OK {20 + round}"
  }
}

test "a watcher who stops reading holds nobody up, and misses nothing" {
  with_server(() => {
    stall_a_watcher()
    expect receive("cy").lines().filter(line => not line.starts_with("CELL")).join("\n")
      == List.filled_by(5, at => "CHANGED {21 + at} {staff[(at + 1) % 2]} 273").join("\n")
  })
}

test "a watcher who leaves its messages unread for a minute is dropped" {
  with_server(() => {
    stall_a_watcher()
    wait(2m)
    expect write_bytes("cy", "", 1s).is_closed()
    expect send("bo", "SET * * year 0") == "OK 26"
  })
}

test "while the budget itself fills the memory, a new watch or line is refused and an old watch lasts" {
  with_server(() => {
    // The last edit is small, so forgetting it doesn't make up for a new line.
    expect_replies([
      ("ADD de rent", "OK 1"),
      ("SET * * year 2400", "OK 2"),
      ("ADD uk rent", "OK 3"),
    ])
    _ = send("cy", "WATCH * * year")
    runtime.simulate_memory_shortage(true)
    expect send("cy", "WATCH * * jan") == "ERR busy"
    expect send("ann", "ADD hq rent") == "ERR not_saved"

    runtime.simulate_memory_shortage(false)
    expect send("ann", "SET * * year 12") == "OK 4"
    expect receive("cy") == "CHANGED 4 ann 1\nCELL * * year 12.00 free"
  })
}
