// Who may sign in.
import server/scenarios { checkpoint, send_sigterm, start, write_bytes }
import ./stage { add_sample, receive, send, token_of, with_server }

with scenarios

test "nothing is run for a client that hasn't signed in" {
  with_server(() => {
    (first_line, reason) = each(
      ("ADD uk pay", "login_first"),
      ("LOGIN", "login_first"),
      ("LOGIN ann", "denied"),
      ("LOGIN {token_of("eve")}", "denied"),
    )
    reply = write_bytes("stranger", "{first_line}\nADD uk rent\n", 1s)
    expect reply.bytes() == "ERR {reason}\n"
    expect reply.is_closed()
    expect send("ann", "ADD uk rent") == "OK 1"
  })
}

test "the server won't start with a name that would break up a line of the protocol" {
  with_server(() => {
    send_sigterm()
    since = checkpoint()
    start(["TOKENS=ann lee:{token_of("ann")}"])
    expect since.exit_codes() == [2]
  })
}

test "one person may have two connections, but a connection can't sign in twice" {
  with_server(() => {
    add_sample()
    expect send("second", "LOGIN {token_of("ann")}") == "OK ann"
    _ = send("second", "WATCH emea * year")
    expect send("ann", "SET emea * year 1200") == "OK 4"
    expect receive("second") == "CHANGED 4 ann 1\nCELL emea * year 1200.00 free"

    reply = write_bytes("ann", "LOGIN {token_of("bo")}\n", 1s)
    expect reply.bytes() == "ERR unknown\n" and reply.is_closed()
    expect send("second", "PINS") == "PINS 4 0"
  })
}
