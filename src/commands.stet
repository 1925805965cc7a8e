// The commands that edit the budget. Each works out all of its changes before any is made.
import ./lines { Line, LineKey }
import ./protocol { Command }
import ./rejection { Rejection }
import ./state { LineChange, State, max_lines }

// Returns the reply.
pub fn run(edit state: State, command: Command) -> Text fails Rejection {
  changes = match command {
    :add(key) => add(state, key)
  }

  state.apply(changes)
  "OK {state.revision}\n"
}

fn add(state: State, key: LineKey) -> List<LineChange> {
  if state.lines.has(key) { fail Rejection.exists }
  if state.would_nest(key.0, key.1) { fail Rejection.nested }
  if state.lines.size() >= max_lines { fail Rejection.full }
  [LineChange { key, before: none, after: Line {} }]
}
