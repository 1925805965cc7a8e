// The commands that edit the budget. Each works out all of its changes before any is made.
import ./lines { Cents, Line, LineKey }
import ./protocol { Command }
import ./rejection { Rejection }
import ./spreading
import ./state { LineChange, State, max_lines }
import ./views { Scope }

// Returns the reply.
pub fn run(edit state: State, editor: Str, command: Command) -> Text fails Rejection {
  changes = match command {
    :add(key) => add(state, key)
    :remove(key) => remove(state, key)
    :set(scope, target) => rewrite(
      state,
      scope,
      (keys, before) => spreading.spread_over_lines(keys, before, scope.period, target),
    )
    :hold(scope) => set_holds(state, scope, is_held: true)
    :release(scope) => set_holds(state, scope, is_held: false)
  }

  if changes.is_empty() { return "OK {state.revision} unchanged\n" }
  state.apply(editor, changes)
  "OK {state.revision}\n"
}

fn add(state: State, key: LineKey) -> List<LineChange> {
  if state.lines.has(key) { fail Rejection.exists }
  if state.would_nest(key.0, key.1) { fail Rejection.nested }
  if state.lines.size() >= max_lines { fail Rejection.full }
  [LineChange { key, before: none, after: Line {} }]
}

// Only a blank line can go, so that a removal never moves a total.
fn remove(state: State, key: LineKey) -> List<LineChange> {
  line = state.lines.get(key) else fail Rejection.missing
  if line != Line {} { fail Rejection.in_use }
  [LineChange { key, before: line, after: none }]
}

fn set_holds(state: State, scope: Scope, is_held: Bool) -> List<LineChange> {
  rewrite(state, scope, (_, before) => before.map(line => line.with_holds(scope.period, is_held)))
}

// Passes the scope's keys and lines to `new_lines`, in order, and returns a change for each line
// that it alters.
fn rewrite(
  state: State,
  scope: Scope,
  new_lines: fn([LineKey], [Line]) -> List<Line> fails Rejection,
) -> List<LineChange> {
  (keys, before) = state.lines_in(scope)
  if keys.is_empty() { fail Rejection.missing }

  var changes = List<LineChange>()
  for at, after in new_lines(keys, before) {
    if after != before[at] {
      changes.push(LineChange { key: keys[at], before: before[at], after })
    }
  }

  changes
}
