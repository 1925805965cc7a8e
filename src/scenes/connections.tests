// How requests are read, and why a connection ends.
import random
import server/scenarios { close, send_sigterm, wait, write_bytes }
import ./stage { add_sample, expect_replies, receive, send, with_server }

with scenarios

test "a line that isn't a command closes the connection, and the lines after it aren't run" {
  with_server(() => {
    reply = write_bytes("ann", "HELLO\nADD uk rent\n", 1s)
    expect reply.bytes() == "ERR unknown\n"
    expect reply.is_closed()
    expect send("bo", "ADD uk rent") == "OK 1"
  })
}

test "a request may have extra spaces and tabs, and an amount may be written loosely" {
  with_server(() => {
    add_sample()
    expect_replies([
      ("  SET\temea/uk  travel\tjan  150 \r", "OK 4"),
      ("TABLE emea/uk travel jan", "TABLE 4 1\nCELL emea/uk travel jan 150.00 free"),
      ("SET emea/uk travel jan 007", "OK 5"),
      ("TABLE emea/uk travel jan", "TABLE 5 1\nCELL emea/uk travel jan 7.00 free"),
      ("SET emea/uk travel jan .5", "OK 6"),
      ("TABLE emea/uk travel jan", "TABLE 6 1\nCELL emea/uk travel jan 0.50 free"),
      ("SET emea/uk travel jan 12.", "OK 7"),
      ("TABLE emea/uk travel jan", "TABLE 7 1\nCELL emea/uk travel jan 12.00 free"),
    ])
  })
}

test "a blank line gets no reply, and the connection and its watch go on" {
  with_server(() => {
    requests = "ADD emea/de travel\nWATCH emea * year\n\n  \t\n\r\nSET emea * year 1200"
    expect send("ann", requests).lines() == [
      "OK 1",
      "TABLE 1 1",
      "CELL emea * year 0.00 free",
      "OK 2",
      "CHANGED 2 ann 1",
      "CELL emea * year 1200.00 free",
    ]
    expect send("ann", " ".repeat(1_024)) == ""
    expect send("ann", " ".repeat(1_025)) == "BYE too_long"
  })
}

const assorted_requests: List<Text> = [
  "ADD uk rent",
  "SET * * year 12",
  "SET uk * jan 5",
  "HOLD * * q1",
  "PIN uk * year",
  "PINS",
  "MOVE uk gb",
  "TABLE * * q1 month",
  "WATCH * * year department",
  "UNWATCH",
  "SET",
  "ADD * *",
]

test "blank lines among requests change none of their answers" (seed: Int) {
  var rng = random.new(seed), plain = "", spaced = ""
  for _ in 0..12 {
    request = assorted_requests[rng.below(assorted_requests.size)]
    plain.add("{request}\n")
    for _ in 0..rng.below(3) {
      for _ in 0..rng.below(4) { spaced.add([" ", "\t", "\r"][rng.below(3)]) }
      spaced.add("\n")
    }

    spaced.add("{request}\n")
  }

  expect answers_to(spaced) == answers_to(plain)
}

fn answers_to(requests: Str) -> Text {
  var answers = ""
  with_server(() => {
    answers = write_bytes("ann", requests, 10s).bytes().utf8_lossy()
  })

  answers
}

test "any other unknown line still closes the connection, and so does a blank one before sign-in" {
  with_server(() => {
    unknown = each("add emea/de travel", " \u{b}", "\u{c}", "\u{a0}", "\u{0}")
    reply = write_bytes("ann", "\n{unknown}\nADD emea/uk travel\n", 1s)
    expect reply.bytes() == "ERR unknown\n" and reply.is_closed()
    expect send("bo", "TABLE * * year") == "TABLE 0 0"

    refusal = write_bytes("stranger", "\n", 1s)
    expect refusal.bytes() == "ERR login_first\n" and refusal.is_closed()
  })
}

test "a client is told why its connection ends" {
  with_server(() => {
    expect send("ann", "ADD uk {"x".repeat(2_000)}") == "BYE too_long"
    expect send("bo", "ADD uk rent") == "OK 1"
    send_sigterm()
    expect receive("bo") == "BYE shutdown"
  })
}

test "a request can have 1,024 bytes, and no more" {
  with_server(() => {
    expect send("ann", "ADD uk rent".pad_end(1_024)) == "OK 1"
    expect send("ann", "ADD uk pay".pad_end(1_025)) == "BYE too_long"
  })
}

test "a request that's cut off is never run, whether its client stalls or leaves" {
  with_server(() => {
    add_sample()
    for name in ["ann", "bo", "cy"] { _ = write_bytes(name, "SET * * year 12", 1s) }
    close("cy")
    wait(25s)
    expect send("ann", "00") == "OK 4"
    wait(10s)
    expect write_bytes("bo", "", 1s).is_closed()
    expect send("di", "TABLE * * year") == "TABLE 4 1\nCELL * * year 1200.00 free"
  })
}

test "a client has a minute to sign in, and may then be silent for 12 hours" {
  with_server(() => {
    expect receive("stranger") == ""
    wait(55s)
    expect receive("stranger") == ""
    wait(10s)
    expect receive("stranger") == "BYE idle"

    wait(11h + 55m)
    expect send("ann", "ADD uk rent") == "OK 1"
    wait(10m)
    expect receive("bo") == "BYE idle"
  })
}
