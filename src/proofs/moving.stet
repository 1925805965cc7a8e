// Lemmas about a MOVE.
part of commands

// Whether these are all of the department's lines, once each.
spec fn are_rows_of(state: State, department: Str, rows: [Row]) -> Bool {
  rows.all_distinct(row => row.0)
    and (every row in rows { row.0.0 == department and state.lines.row(row.0) == row.1 })
    and every key: LineKey {
      if key.0 == department and state.lines.row(key) is some(line) { rows.has((key, line)) }
    }
}

// Whether each row is removed, and then added under the new name.
spec fn moves_rows(changes: [LineChange], move: Move, rows: [Row]) -> Bool {
  changes.size == 2 * rows.size and every at, row in rows {
    changes[2 * at] == removal_of(row) and changes[2 * at + 1] == arrival_of(move, row)
  }
}

spec fn removal_of(row: Row) -> LineChange { LineChange { key: row.0, before: row.1, after: none } }

spec fn arrival_of(move: Move, row: Row) -> LineChange {
  LineChange { key: (move.target, row.0.1), before: none, after: row.1 }
}

spec fn shifts_no_pin(state: State, changes: [LineChange]) -> Bool {
  every figure: Figure {
    if state.is_pinned(figure) { shift(changes, figure.heading(), figure.period, :cents) == 0 }
  }
}

proof fn moved_rows_are_a_move(state: State, move: Move, rows: [Row], changes: [LineChange]) {
  require are_rows_of(state, move.source, rows) and moves_rows(changes, move, rows)
  require move.target != move.source and not has_lines(state, move.target)
  claim state.can_take(changes)
  claim every after: State {
    if after.follows(state, changes) { is_moved(state, after, move) }
  }

  prove every n, change in changes {
    change == if n % 2 == 0 { removal_of(rows[n / 2]) } else { arrival_of(move, rows[n / 2]) }
  }
}

proof fn no_money_crosses(
  state: State,
  move: Move,
  rows: [Row],
  changes: [LineChange],
  figure: Figure,
) {
  require every row in rows { row.0.0 == move.source and state.lines.row(row.0) == row.1 }
  require moves_rows(changes, move, rows) and not moves_money_across(state, move, figure)
  claim shift(changes, figure.heading(), figure.period, :cents) == 0

  if rows.last() is some(last) {
    no_money_crosses(state, move, rows[..rows.size - 1], changes[..changes.size - 2], figure)
    line_adds_up(last.1, figure.period)
  }
}

proof fn move_keeps_a_line(before: State, after: State, move: Move, figure: Figure) {
  require is_moved(before, after, move) and refusal_of_move(before, move) is none
  require before.is_pinned(figure) and before.has_line(figure, none)
  claim after.has_line(figure, none)

  prove every key: LineKey {
    if before.lines.row(key) is not none {
      after.lines.row(move.key_after(key)) == before.lines.row(key)
    }
  }
}

proof fn move_keeps_the_budget(before: State, after: State, move: Move) {
  require is_moved(before, after, move) and refusal_of_move(before, move) is none
  require move.target != move.source
  claim after.has_every_line_of(before)
  claim if before.is_unnested() { after.is_unnested() }

  prove every key: LineKey {
    if before.lines.row(key) is not none {
      after.lines.row(move.key_after(key)) == before.lines.row(key)
        and (key.0 != move.source or before.lines.row((move.target, key.1)) is none)
    }
  }
}

spec fn has_money(rows: [Row], department: Name, among: [Figure]) -> Bool {
  rows.any(row => any month in 0..12 {
    row.1.months[month].cents > 0 and is_passed(among, (department, row.0.1), month)
  })
}

spec fn pins_only_over(state: State, department: Str, other: Str) -> [Figure] {
  state.pin_list().filter(
    figure => is_under(department, figure.department) and not is_under(other, figure.department)
  )
}

proof fn crossings(state: State, move: Move, rows: [Row], left: [Figure], entered: [Figure]) {
  require are_rows_of(state, move.source, rows)
  require left == pins_only_over(state, move.source, move.target)
  require entered == pins_only_over(state, move.target, move.source)
  claim state.pin_list().any(figure => moves_money_across(state, move, figure))
    == (has_money(rows, move.source, left) or has_money(rows, move.target, entered))

  prove every figure in state.pin_list() {
    if moves_money_across(state, move, figure) {
      has_money(rows, move.source, left) or has_money(rows, move.target, entered)
    }
  }

  prove every row in rows {
    every month in 0..12 {
      every figure in left + entered {
        if row.1.months[month].cents > 0
            and (has_detail(figure, row.0, month)
              or has_detail(figure, (move.target, row.0.1), month)) {
          moves_money_across(state, move, figure)
        }
      }
    }
  }
}
