// Handles one connection. An edit gets its reply only once it's safely on disk, and tables and
// watchers see only what's on disk.
import error
import net
import server/config
import server/listener
import server/rules
import ./commands
import ./protocol { Command }
import ./rejection { Rejection }
import ./sign_in
import ./state { database }
import ./summaries { Summary }

// Staff stop to think between edits. A client that hasn't signed in gets the listener's minute.
const staff_idle_timeout = 12h

pub const options: listener.Options = listener.Options {
  request_read_timeout: 30s,
  shutdown_timeout: 4s,
  memory_per_connection: 256 << 10,
}

// `watched` is the table as the client last heard of it.
type Session { name: Text, watched: Summary? = none }

pub fn handle_connection(edit connection: listener.Connection, tokens: config.Tokens) {
  // Nothing is shown or edited before a sign-in, and an edit goes under the name that signed in.
  claim before Summary.new(_, _) { sign_in.identify returned some(_) }
  claim before commands.run(_, editor, _) {
    any sign_in.identify(_, _) returned some(name) { name == editor }
  }

  name = sign_in.identify(edit connection, tokens) else return
  var session = Session { name }
  loop {
    line = session.next_line(edit connection)
    session.respond(edit connection, line) catch Rejection(reason) {
      connection.send("ERR {reason.name}\n")

      // The client may be speaking another protocol, so its later lines mustn't run as commands.
      if reason is :unknown { return }
    }
  }
}

// Waits for the client's next request, and meanwhile sends it the changes to its table.
fn Session.next_line(edit self, edit connection: listener.Connection) -> List<u8> {
  edit summary = @watched else {
    connection.idle_timeout = staff_idle_timeout
    connection.mark_idle()
    return connection.read_line(protocol.max_request_size)
  }

  connection.idle_timeout = forever  // A watcher may only listen. TCP keepalive drops a dead one.
  loop {
    send_changes(edit connection, edit summary)
    seen = summary.revision
    news = database.watch(state => state.revision > seen) catch _ {
      fail listener.EndReason.aborted
    }

    connection.mark_idle()
    return connection.read_line_or(protocol.max_request_size, news.key, () => news.is_due())
      else continue
  }
}

// This stops at the edits that were saved when it began, so that a stream of new ones can't keep
// the client's own requests waiting.
fn send_changes(edit connection: listener.Connection, edit summary: Summary) {
  // No message is dropped.
  claim after Summary.advance(_, _) returned some(message) {
    listener.Connection.send(_, message) called
  }

  latest = database.state().revision
  while summary.revision < latest {
    connection.reserve_memory(summary.message_memory())
    if summary.advance(database.state()) is some(message) { connection.send(message) }
  }
}

fn Session.respond(edit self, edit connection: listener.Connection, line: [u8]) {
  match protocol.parse(line) {
    :command(command) => {
      connection.flush()  // Earlier replies shouldn't wait for the disk.
      connection.send(save(@name, command))
    }
    :show(view) => send_listing(edit connection, Summary(database.state(), view))
    :watch(view) => {
      if not config.has_memory_for_growth() { fail Rejection.busy }
      summary = Summary(database.state(), view)
      send_listing(edit connection, summary)
      @watched = summary
    }
    :unwatch => {
      @watched = none
      connection.send("OK\n")
    }
  }
}

fn send_listing(edit connection: listener.Connection, summary: Summary) {
  connection.reserve_memory(summary.message_memory())
  connection.send(summary.listing())
}

fn save(editor: Str, command: Command) -> Text fails Rejection {
  database.change(
    rules.no_caller(),
    (state, _) => commands.run(edit state, editor, command),
  ) catch error.Error(failure) {
    Log.line("can't save an edit: {failure}")
    fail if failure.had_no_effect() { Rejection.not_saved } else { Rejection.maybe_saved }
  }
}

pub fn send_goodbye(socket: net.Conn, reason: listener.EndReason) {
  word = match reason {
    :full => "busy"
    :draining => "shutdown"
    :idle => "idle"
    :too_long => "too_long"
    :stopped(_) | :closed | :aborted => return
  }

  _ = Net.write(socket, "BYE {word}\n")
}
