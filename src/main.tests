// These tests run the real main on a simulated network, disk and clock.
import tasks
import server/scenarios { checkpoint, close, power_loss, send_sigterm, start, write_bytes }

with scenarios

const staff = ["ann", "bo", "cy", "di"]

fn token_of(name: Str) -> Text { "{name}-0123456789abcdef" }

// Starts the server, and signs each of the staff in on a connection that has their name.
fn with_server(scenario: fn()) {
  tokens = staff.map(name => "{name}:{token_of(name)}").join(",")
  scenarios.run(main, settings: ["--listen", "127.0.0.1:8090", "TOKENS={tokens}"], () => {
    for name in staff { log_in(name) }
    scenario()
  })
}

fn log_in(name: Str) { expect send(name, "LOGIN {token_of(name)}") == "OK {name}" }

fn reconnect(name: Str) {
  close(name)
  log_in(name)
}

// Sends a request on the named connection, which stays open, and returns all that arrives.
fn send(connection: Str, request: Str) -> Text {
  write_bytes(connection, "{request}\n", 10s).bytes().utf8_lossy().trim_end()
}

fn receive(connection: Str) -> Text {
  write_bytes(connection, "", 1s).bytes().utf8_lossy().trim_end()
}

test "a confirmed edit survives a power failure" {
  with_server(() => {
    expect send("ann", "ADD uk rent") == "OK 1"
    power_loss()
    start([])
    reconnect("bo")
    expect send("bo", "ADD uk rent") == "ERR exists"
    expect send("bo", "ADD uk pay") == "OK 2"
  })
}

test "a line that isn't a command closes the connection, and the lines after it aren't run" {
  with_server(() => {
    reply = write_bytes("ann", "HELLO\nADD uk rent\n", 1s)
    expect reply.bytes() == "ERR unknown\n"
    expect reply.is_closed()
    expect send("bo", "ADD uk rent") == "OK 1"
  })
}

test "a client is told why its connection ends" {
  with_server(() => {
    expect send("ann", "ADD uk {"x".repeat(2_000)}") == "BYE too_long"
    expect send("bo", "ADD uk rent") == "OK 1"
    send_sigterm()
    expect receive("bo") == "BYE shutdown"
  })
}

test "nothing is run for a client that hasn't signed in" {
  with_server(() => {
    (first_line, reason) = each(
      ("ADD uk pay", "login_first"),
      ("LOGIN", "login_first"),
      ("LOGIN ann", "denied"),
      ("LOGIN {token_of("eve")}", "denied"),
    )
    reply = write_bytes("stranger", "{first_line}\nADD uk rent\n", 1s)
    expect reply.bytes() == "ERR {reason}\n"
    expect reply.is_closed()
    expect send("ann", "ADD uk rent") == "OK 1"
  })
}

test "the server won't start with a name that would break up a line of the protocol" {
  with_server(() => {
    send_sigterm()
    since = checkpoint()
    start(["TOKENS=ann lee:{token_of("ann")}"])
    expect since.exit_codes() == [2]
  })
}

test "an executive's cut and a manager's raise, sent at once, happen one after the other" {
  with_server(() => {
    for request in ["ADD emea/de travel", "ADD emea/uk travel", "SET emea * year 2400"] {
      expect send("cy", request).starts_with("OK")
    }

    replies = simulate(
      only: [],
      () => tasks.all(
        () => send("ann", "SET emea * year 1500"),
        () => send("bo", "SET emea/uk travel mar 700"),
      ),
    )

    (year, march) = if replies == ("OK 4", "OK 5") {
      ("2137.50", "700.00")
    } else {
      ("1500.00", "350.00")
    }

    expect replies is ("OK 4", "OK 5") | ("OK 5", "OK 4")
    expect send("cy", "TABLE emea * year").contains(" year {year}")
    expect send("cy", "TABLE emea/uk travel mar").contains(" mar {march}")
  })
}
