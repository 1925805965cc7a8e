// These tests run the real main on a simulated network, disk and clock.
import server/scenarios { power_loss, send_sigterm, start, write_bytes }

with scenarios

fn with_server(scenario: fn()) {
  scenarios.run(main, settings: ["--listen", "127.0.0.1:8090"], scenario)
}

// Sends a request on the named connection, which stays open, and returns all that arrives.
fn send(connection: Str, request: Str) -> Text {
  write_bytes(connection, "{request}\n", 10s).bytes().utf8_lossy().trim_end()
}

fn receive(connection: Str) -> Text {
  write_bytes(connection, "", 1s).bytes().utf8_lossy().trim_end()
}

test "a confirmed edit survives a power failure" {
  with_server(() => {
    expect send("ann", "ADD uk rent") == "OK 1"
    power_loss()
    start([])
    expect send("bo", "ADD uk rent") == "ERR exists"
    expect send("bo", "ADD uk pay") == "OK 2"
  })
}

test "a line that isn't a command closes the connection, and the lines after it aren't run" {
  with_server(() => {
    reply = write_bytes("ann", "HELLO\nADD uk rent\n", 1s)
    expect reply.bytes() == "ERR unknown\n"
    expect reply.is_closed()
    expect send("bo", "ADD uk rent") == "OK 1"
  })
}

test "a client is told why its connection ends" {
  with_server(() => {
    expect send("ann", "ADD uk {"x".repeat(2_000)}") == "BYE too_long"
    expect send("bo", "ADD uk rent") == "OK 1"
    send_sigterm()
    expect receive("bo") == "BYE shutdown"
  })
}
