// Works out the changes of a MOVE, which gives each of a department's lines a new key.
part of commands

fn move_department(state: State, move: Move) -> List<LineChange> {
  if not state.has_department(move.source) { fail Rejection.missing }
  if move.target == move.source { return [] }
  if state.has_department(move.target) { fail Rejection.exists }
  if state.would_nest_after(move) { fail Rejection.nested }

  rows = state.lines.all().under(move.source).to_list()
  var changes = List<LineChange>()
  for (key, line) in rows {
    changes.push(LineChange { key, before: line, after: none })
    changes.push(LineChange { key: (move.target, key.1), before: none, after: line })
  }

  changes
}

// ## The terms of the claims

spec fn refusal_of_move(state: State, move: Move) -> Rejection? {
  if not has_lines(state, move.source) { return :missing }
  if move.target == move.source { return none }
  if has_lines(state, move.target) { return :exists }
  if state.nests_after(move) { :nested } else { none }
}

spec fn has_lines(state: State, department: Str) -> Bool {
  any key: LineKey { state.lines.row(key) is not none and key.0 == department }
}

// Whether the new name has just the lines that the old one had, and the rest are as they were.
spec fn is_moved(before: State, after: State, move: Move) -> Bool {
  every key: LineKey {
    after.lines.row(key)
      == if key.0 == move.target {
        before.lines.row((move.source, key.1))
      } else if key.0 == move.source {
        none
      } else {
        before.lines.row(key)
      }
  }
}
