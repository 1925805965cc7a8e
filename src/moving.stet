// Works out the changes of a MOVE, which gives each of a department's lines a new key.
part of commands

fn move_department(state: State, move: Move) -> List<LineChange> {
  claim if refusal_of_move(state, move) is some(reason) { fails reason } else { succeeds }
  claim if succeeds { state.can_take(result) and lines_added(result) == 0 }
  claim if succeeds { growth_of(result) == 0 and shifts_no_pin(state, result) }
  claim if succeeds {
    every after: State {
      if after.follows(state, result) { is_moved(state, after, move) }
    }
  }

  if not state.has_department(move.source) { fail Rejection.missing }
  if move.target == move.source { return [] }
  if state.has_department(move.target) { fail Rejection.exists }
  if state.would_nest_after(move) { fail Rejection.nested }

  rows = state.lines.all().under(move.source).to_list()
  check_pins(state, move, rows)
  changes = changes_of_move(move, rows)
  proof moved_rows_are_a_move(state, move, rows, changes)
  prove every figure: Figure {
    if state.is_pinned(figure) { shift(changes, figure.heading(), figure.period, :cents) == 0 }
  } by {
    no_money_crosses(state, move, rows, changes, figure)
  }

  changes
}

fn changes_of_move(move: Move, rows: [Row]) -> List<LineChange> {
  claim moves_rows(result, move, rows) and lines_added(result) == 0 and growth_of(result) == 0

  var changes = List<LineChange>()
  for (key, line) in rows {
    invariant lines_added(changes) == 0 and growth_of(changes) == 0

    changes.push(LineChange { key, before: line, after: none })
    changes.push(LineChange { key: (move.target, key.1), before: none, after: line })
  }

  changes
}

// Pins go by names, and a move changes neither a pin nor an amount. So it can't take money into or
// out of one, or take away its last line.
fn check_pins(state: State, move: Move, rows: [Row]) {
  proved require are_rows_of(state, move.source, rows)
  claim if refusal_by_pins(state, move) is some(reason) { fails reason } else { succeeds }

  pinned = state.pinned_figures()
  left = pinned.filter(figure => is_only_over(figure, move.source, move.target))
  entered = pinned.filter(figure => is_only_over(figure, move.target, move.source))
  proof crossings(state, move, rows, left, entered)
  if has_money_in(rows, move.source, left) or has_money_in(rows, move.target, entered) {
    fail Rejection.pinned
  }

  if left.is_empty() { return }
  staying = state.lines.all().keys().filter(key => key.0 != move.source)
  prove every key: LineKey {
    staying.has(key) == (state.lines.row(key) is not none and key.0 != move.source)
  }

  if not coverage.all_have_lines(left, staying) { fail Rejection.in_use }
}

fn is_only_over(figure: Figure, department: Str, other: Str) -> Bool {
  names.is_in(department, figure.department) and not names.is_in(other, figure.department)
}

// Returns whether these lines, under this department's name, have money in any of the figures.
fn has_money_in(rows: [Row], department: Name, among: [Figure]) -> Bool {
  claim result == has_money(rows, department, among)

  if among.is_empty() { return false }
  keys: List<LineKey> = rows.map(row => (department, row.0.1))
  covered = coverage.months_in(among, keys)
  for at, (_, line) in rows {
    for month, detail in line.months {
      if covered[at][month] and detail.cents > 0 { return true }
    }
  }

  false
}

// ## The terms of the claims

spec fn refusal_of_move(state: State, move: Move) -> Rejection? {
  if not has_lines(state, move.source) { return :missing }
  if move.target == move.source { return none }
  if has_lines(state, move.target) { return :exists }
  if state.nests_after(move) { :nested } else { refusal_by_pins(state, move) }
}

spec fn refusal_by_pins(state: State, move: Move) -> Rejection? {
  if state.pin_list().any(figure => moves_money_across(state, move, figure)) { return :pinned }
  if state.pin_list().any(figure => leaves_no_line(state, move, figure)) { :in_use } else { none }
}

// Whether a detail that isn't zero would enter the figure, or leave it.
spec fn moves_money_across(state: State, move: Move, figure: Figure) -> Bool {
  any key: LineKey {
    state.lines.row(key) is some(line) and any month in 0..12 {
      line.months[month].cents > 0
        and has_detail(figure, key, month) != has_detail(figure, move.key_after(key), month)
    }
  }
}

// Whether the department would leave the figure, and no other has a line there.
spec fn leaves_no_line(state: State, move: Move, figure: Figure) -> Bool {
  is_under(move.source, figure.department)
    and not is_under(move.target, figure.department)
    and not any key: LineKey {
      state.lines.row(key) is not none and key.0 != move.source and covers(figure.heading(), key)
    }
}

spec fn has_lines(state: State, department: Str) -> Bool {
  any key: LineKey { state.lines.row(key) is not none and key.0 == department }
}

// Whether the new name has just the lines that the old one had, and the rest are as they were.
spec fn is_moved(before: State, after: State, move: Move) -> Bool {
  every key: LineKey {
    after.lines.row(key)
      == if key.0 == move.target {
        before.lines.row((move.source, key.1))
      } else if key.0 == move.source {
        none
      } else {
        before.lines.row(key)
      }
  }
}
