// Handles one connection. An edit gets its reply only once it's safely on disk.
import error
import net
import server/config
import server/listener
import server/rules
import ./commands
import ./protocol
import ./rejection { Rejection }
import ./sign_in
import ./state { database }
import ./summaries { Summary }

// Staff stop to think between edits. A client that hasn't signed in gets the listener's minute.
const staff_idle_timeout = 12h

pub const options: listener.Options = listener.Options {
  request_read_timeout: 30s,
  shutdown_timeout: 4s,
}

pub fn handle_connection(edit connection: listener.Connection, tokens: config.Tokens) {
  name = sign_in.identify(edit connection, tokens) else return
  connection.idle_timeout = staff_idle_timeout
  loop {
    connection.mark_idle()
    line = connection.read_line(protocol.max_request_size)
    reply = respond(name, line) catch e {
      match e {
        // The client may be speaking another protocol, so its later lines mustn't run as commands.
        Rejection(:unknown) => return connection.send("ERR unknown\n")
        Rejection(reason) => "ERR {reason.name}\n"
        error.Error(failure) => {
          Log.line("can't save an edit: {failure}")
          if failure.had_no_effect() { "ERR not_saved\n" } else { "ERR maybe_saved\n" }
        }
      }
    }

    connection.send(reply)
  }
}

fn respond(name: Str, line: [u8]) -> Text {
  match protocol.parse(line) {
    :command(command) =>
      database.change(rules.no_caller(), (state, _) => commands.run(edit state, name, command))
    :show(view) => Summary(database.state(), view).listing()
  }
}

pub fn send_goodbye(socket: net.Conn, reason: listener.EndReason) {
  word = match reason {
    :full => "busy"
    :draining => "shutdown"
    :idle => "idle"
    :too_long => "too_long"
    :stopped(_) | :closed | :aborted => return
  }

  _ = Net.write(socket, "BYE {word}\n")
}
