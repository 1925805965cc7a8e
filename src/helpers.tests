import ./commands
import ./long_replies { LongReply }
import ./protocol
import ./state { State }
import ./summaries { Message, Summary }

const ample_room = 1 << 30

// Handles a request as talk.stet does, but without a disk or a connection.
pub fn send(edit state: State, line: Str, editor: Str = "ann") -> Text {
  reply = respond(edit state, line, editor) catch reason { "ERR {reason.name}" }
  reply.trim_end()
}

fn respond(edit state: State, line: Str, editor: Str) -> Text {
  match protocol.parse(line) {
    :command(command) => commands.run(edit state, editor, command)
    :show(view) => listing_of(Summary(state, view, ample_room))
    :list_pins => text_of(state.pin_listing())
    :blank => ""
    :watch(_) | :unwatch => panic("only a connection can watch")
  }
}

pub fn send_all(edit state: State, requests: [Str]) {
  for request in requests { expect send(edit state, request).starts_with("OK") }
}

pub fn state_after(requests: [Str]) -> State {
  var state = State.new()
  send_all(edit state, requests)
  state
}

// Before these requests, every detail is 100.00 and the revision is 5.
pub fn sample_after(requests: [Str]) -> State {
  var state = state_after([
    "ADD emea/de travel",
    "ADD emea/uk rent",
    "ADD emea/uk travel",
    "ADD us/ny travel",
    "SET * * year 4800",
  ])
  send_all(edit state, requests)
  state
}

pub fn summary_of(state: State, view: Str, max_bytes: Size = ample_room) -> Summary {
  :show(parsed) = protocol.parse("TABLE {view}") else panic("TABLE shows a view")
  Summary(state, parsed, max_bytes)
}

fn text_of(reply: any LongReply, row: Size = 0) -> Text {
  piece = reply.piece_from(row)
  if piece.next_row is some(next) { piece.text + text_of(reply, next) } else { piece.text }
}

pub fn listing_of(summary: Summary) -> Text { text_of(summary.listing()) }

// Moves a watcher on by one edit, and returns what it's told.
pub fn advance(edit summary: Summary, state: State, max_bytes: Size = ample_room) -> Text? {
  summary.advance(state, max_bytes).map(message => text_of(message))
}

// Returns just the amounts in a table.
pub fn amounts(state: State, view: Str) -> Text {
  listing_of(summary_of(state, view)).lines()[1..].map(line => line.words().list()[4]).join(" ")
}
