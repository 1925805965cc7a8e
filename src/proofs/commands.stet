// Lemmas that carry what's known of a figure's new lines over to the budget that has them.
part of commands

spec fn change_at(keys: [LineKey], before: [Line], after: [Line], at: Int) -> LineChange {
  require 0 <= at < keys.size and before.size == keys.size and after.size == keys.size

  LineChange { key: keys[at], before: before[at], after: after[at] }
}

// All that `run` claims of the budget after a SET.
spec fn is_set(before: State, after: State, scope: Scope, target: Int) -> Bool {
  moves_only_free_amounts(before, after, scope)
    and total(details(after, scope)) == target
    and lines_get_their_shares(before, after, scope, target)
    and (not before.is_unnested() or departments_get_their_shares(before, after, scope, target))
}

// Whether `after` is `before` with other lines under these keys.
spec fn rewrites(before: State, after: State, keys: [LineKey], new_lines: [Line]) -> Bool {
  new_lines.size == keys.size
    and (every at, key in keys { after.lines.row(key) == new_lines[at] })
    and every key: LineKey {
      keys.has(key) or after.lines.row(key) == before.lines.row(key)
    }
}

proof fn rows_are_rewritten(
  before: State,
  after: State,
  heading: Heading,
  keys: [LineKey],
  new_lines: [Line],
) {
  spec rows = rows_under(after.lines.entries(), heading)

  require keys == rows_under(before.lines.entries(), heading).map(row => row.0)
    and is_in_order(keys)
  require every key in keys { covers(heading, key) }
  require every key: LineKey {
    if covers(heading, key) and before.lines.row(key) is not none { keys.has(key) }
  }

  require rewrites(before, after, keys, new_lines)

  claim rows.map(row => row.0) == keys and rows.map(row => row.1) == new_lines

  spec paired = range_list(0, keys.size).map(at => (keys[at], new_lines[at]))
  figures.rows_under_are_in_order(after.lines.entries(), heading)
  figures.same_rows(paired, rows)
}

proof fn departments_are_fair(before: State, after: State, scope: Scope, target: Int) {
  spec was = rows_under(before.lines.entries(), scope.heading())
  spec now = rows_under(after.lines.entries(), scope.heading())
  spec keys = was.map(row => row.0)

  require before.is_unnested() and keys == now.map(row => row.0) and is_in_order(keys)
  require every key in keys { before.lines.row(key) is not none }
  require is_fair_to_runs(keys, was.map(row => row.1), now.map(row => row.1), scope.period, target)

  claim departments_get_their_shares(before, after, scope, target)

  prove every name: Text {
    if is_under(name, scope.department) {
      is_near_share(
        total(after.details_of((name, scope.expense), scope.period)),
        before.details_of((name, scope.expense), scope.period),
        details(before, scope),
        target,
      )
    }
  } by {
    spec start = figures.run_start(keys, name)
    spec end = figures.run_end(keys, name)

    figures.group_is_one_run(keys, name)
    figures.rows_of_run(after.lines.entries(), scope.heading(), name, start, end)
    prove is_between_departments(keys, start) and is_between_departments(keys, end)
    prove was[start..end].map(row => row.1) == was.map(row => row.1)[start..end]
    prove now[start..end].map(row => row.1) == now.map(row => row.1)[start..end]
  }
}

proof fn growth_is_in_period(before: [Line], after: [Line], period: Period) {
  require after.size == before.size
  require every at, was in before {
    every month in 0..12 {
      period.first <= month <= period.last or after[at].months[month] == was.months[month]
    }
  }

  claim after.sum(line => line.total()) - before.sum(line => line.total())
    == total(period_details(after, period)) - total(period_details(before, period))

  if before.size > 0 {
    spec last = before.size - 1
    growth_is_in_period(before[..last], after[..last], period)
    growth_of_line(before[last], after[last], period)
  }
}

proof fn growth_of_line(was: Line, now: Line, period: Period) {
  require every month in 0..12 {
    period.first <= month <= period.last or now.months[month] == was.months[month]
  }

  claim now.total() - was.total()
    == total(now.months[period.first..=period.last]) - total(was.months[period.first..=period.last])

  prove now.months[..period.first] == was.months[..period.first]
  prove now.months[period.last + 1..] == was.months[period.last + 1..]
}
