// Who may sign in.
import server/scenarios { checkpoint, send_sigterm, start, write_bytes }
import ./stage { send, token_of, with_server }

with scenarios

test "nothing is run for a client that hasn't signed in" {
  with_server(() => {
    (first_line, reason) = each(
      ("ADD uk pay", "login_first"),
      ("LOGIN", "login_first"),
      ("LOGIN ann", "denied"),
      ("LOGIN {token_of("eve")}", "denied"),
    )
    reply = write_bytes("stranger", "{first_line}\nADD uk rent\n", 1s)
    expect reply.bytes() == "ERR {reason}\n"
    expect reply.is_closed()
    expect send("ann", "ADD uk rent") == "OK 1"
  })
}

test "the server won't start with a name that would break up a line of the protocol" {
  with_server(() => {
    send_sigterm()
    since = checkpoint()
    start(["TOKENS=ann lee:{token_of("ann")}"])
    expect since.exit_codes() == [2]
  })
}
