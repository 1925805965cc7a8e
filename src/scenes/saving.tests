// What's kept, and what's shown, when the power or the disk fails.
import tasks
import server/scenarios { set_disk_fault, wait }
import ./stage {
  add_sample, receive, reconnect, restart_after_power_loss, send, staff, with_server,
}

with scenarios

test "a confirmed edit survives a power failure" {
  with_server(() => {
    expect send("ann", "ADD uk rent") == "OK 1"
    restart_after_power_loss()
    expect send("bo", "ADD uk rent") == "ERR exists"
    expect send("bo", "ADD uk pay") == "OK 2"
  })
}

test "holds survive a restart, and watching works after one" {
  with_server(() => {
    add_sample()
    expect send("ann", "HOLD emea/uk * year") == "OK 4"
    restart_after_power_loss()

    expect send("cy", "WATCH emea/de * year") == "TABLE 4 1\nCELL emea/de * year 1200.00 free"
    expect send("bo", "SET * * year 1500") == "OK 5"
    expect receive("cy") == "CHANGED 5 bo 1\nCELL emea/de * year 300.00 free"
  })
}

test "an edit that can't be saved is never shown, even when another takes its revision" {
  with_server(() => {
    add_sample()
    _ = send("cy", "WATCH * * year")
    set_disk_fault(:full)
    expect send("ann", "SET * * year 1") == "ERR not_saved"
    expect send("di", "TABLE * * year") == "TABLE 3 1\nCELL * * year 2400.00 free"
    expect receive("cy") == ""

    set_disk_fault(:ok)
    expect send("bo", "SET * * year 2") == "OK 4"
    expect receive("cy") == "CHANGED 4 bo 1\nCELL * * year 2.00 free"
  })
}

test "an edit whose sync fails is never shown, and the next goes under its own editor's name" {
  with_server(() => {
    add_sample()
    _ = send("cy", "WATCH * * year")
    set_disk_fault(:error)
    expect send("ann", "SET * * year 1") == "ERR maybe_saved"
    expect receive("cy") == ""

    set_disk_fault(:ok)
    wait(20s)
    expect send("bo", "SET * * year 2") == "OK 4"
    expect receive("cy") == "CHANGED 4 bo 1\nCELL * * year 2.00 free"
  })
}

// This runs many times, each with a different fault inside `simulate`: a crash, a power loss, a
// full disk or a failed sync, at each write and sync in turn.
test "whatever fails, a spread happens whole or not at all, and is kept if anyone heard of it" {
  with_server(() => {
    add_sample()
    _ = send("cy", "WATCH * * year")
    (reply, news) =
      simulate(() => tasks.all(() => send("ann", "SET * * year 600"), () => receive("cy")))

    reconnect("bo")
    was_saved = has_spread()
    wait(1s)  // An edit whose reply was lost may still be on its way to the disk.
    is_saved = has_spread()
    if was_saved { expect is_saved } else { expect reply != "OK 4" and not news.contains("600.00") }
    if is_saved { expect reply != "ERR not_saved" }
  })
}

// Expects the budget to have all of that spread or none of it, and returns which.
fn has_spread() -> Bool {
  listing = send("bo", "TABLE emea * year department")
  is_saved = listing.starts_with("TABLE 4")
  (revision, total, half) = if is_saved { (4, 600, 300) } else { (3, 2400, 1200) }
  expect listing.lines() == [
    "TABLE {revision} 3",
    "CELL emea * year {total}.00 free",
    "CELL emea/de * year {half}.00 free",
    "CELL emea/uk * year {half}.00 free",
  ]
  is_saved
}

test "whatever fails, an edit isn't called unchanged because of another that's then lost" {
  with_server(() => {
    add_sample()
    replies = simulate(() => tasks.map(staff[..2], name => send(name, "HOLD * * year")))

    reconnect("cy")
    if replies.any(reply => reply.starts_with("OK")) {
      expect send("cy", "TABLE * * year") == "TABLE 4 1\nCELL * * year 2400.00 held"
    }
  })
}

test "whatever fails, a PIN's spread and its pin are saved together or not at all" {
  with_server(() => {
    add_sample()
    reply = simulate(() => send("ann", "PIN * * year 600"))

    reconnect("bo")
    if reply == "OK 4" { expect has_spread() }
    wait(1s)  // An edit whose reply was lost may still be on its way to the disk.
    is_saved = has_spread()
    expect send("bo", "PINS") == if is_saved { "PINS 4 1\nPIN * * year 600.00" } else { "PINS 3 0" }
    if is_saved { expect reply != "ERR not_saved" }
  })
}
