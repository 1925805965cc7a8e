// Lemmas that carry what's known of a figure's new lines over to the budget that has them.
part of commands

// Whether `after` is `before` with other lines under these keys.
spec fn rewrites(before: State, after: State, keys: [LineKey], new_lines: [Line]) -> Bool {
  new_lines.size == keys.size
    and (every at, key in keys { after.lines.row(key) == new_lines[at] })
    and every key: LineKey {
      keys.has(key) or after.lines.row(key) == before.lines.row(key)
    }
}

spec fn change_at(keys: [LineKey], before: [Line], after: [Line], at: Int) -> LineChange {
  require 0 <= at < keys.size and before.size == keys.size and after.size == keys.size

  LineChange { key: keys[at], before: before[at], after: after[at] }
}

spec fn are_differences(
  changes: [LineChange],
  keys: [LineKey],
  before: [Line],
  after: [Line],
) -> Bool {
  before.size == keys.size
    and after.size == keys.size
    and (every change in changes {
      any at in 0..keys.size {
        change == change_at(keys, before, after, at) and after[at] != before[at]
      }
    })
    and every at in 0..keys.size {
      after[at] == before[at] or changes.has(change_at(keys, before, after, at))
    }
}

proof fn changes_rewrite_lines(
  state: State,
  keys: [LineKey],
  before: [Line],
  new_lines: [Line],
  changes: [LineChange],
) {
  require are_differences(changes, keys, before, new_lines) and is_in_order(keys)
  require every at, key in keys { state.lines.row(key) == before[at] }
  claim every after: State {
    if after.follows(state, changes) { rewrites(state, after, keys, new_lines) }
  }
}

proof fn rows_are_rewritten(before: State, after: State, heading: Heading, keys: [LineKey]) {
  spec rows = rows_under(after.lines.entries(), heading)

  require is_in_order(keys) and has_same_keys(before, after)
  require every key: LineKey {
    keys.has(key) == (covers(heading, key) and before.lines.row(key) is not none)
  }

  claim rows.map(row => row.0) == keys and rows.map(row => row.1) == lines_at(after, keys)

  figures.rows_under_are_in_order(after.lines.entries(), heading)
  figures.same_rows(paired(keys, lines_at(after, keys)), rows)
}

proof fn departments_are_fair(
  before: State,
  after: State,
  figure: Figure,
  basis: [Line],
  target: Int,
) {
  spec keys = keys_of(before, figure)
  spec now = rows_under(after.lines.entries(), figure.heading())

  require before.is_unnested() and keys == keys_of(after, figure) and is_in_order(keys)
  require every key in keys {
    before.lines.row(key) is not none and covers(figure.heading(), key)
  }

  require is_fair(keys, basis, lines_of(after, figure), figure.period, target)

  claim departments_get_their_shares(paired(keys, basis), after, figure, target)

  spec was = paired(keys, basis)
  filter_all(was, row => covers(figure.heading(), row.0))
  prove every name: Text {
    if is_under(name, figure.department) {
      is_near_share(
        total(after.details_of((name, figure.expense), figure.period)),
        figures.details_under(was, (name, figure.expense), figure.period),
        period_details(basis, figure.period),
        target,
      )
    }
  } by {
    spec start = figures.run_start(keys, name)
    spec end = figures.run_end(keys, name)

    figures.group_is_one_run(keys, name)
    figures.rows_of_run(after.lines.entries(), figure.heading(), name, start, end)
    figures.rows_of_run(was, figure.heading(), name, start, end)
    prove is_between_departments(keys, start) and is_between_departments(keys, end)
    prove was[start..end].map(row => row.1) == basis[start..end]
    prove now[start..end].map(row => row.1) == now.map(row => row.1)[start..end]
  }
}

// What `State.lines_in` claims of the keys and lines that it returns.
spec fn are_found(state: State, figure: Figure, keys: [LineKey], found: [Line]) -> Bool {
  keys == keys_of(state, figure)
    and found == lines_of(state, figure)
    and found.size == keys.size
    and is_in_order(keys)
    and (every at, key in keys {
      covers(figure.heading(), key) and state.lines.row(key) == found[at]
    })
    and every key: LineKey {
      if covers(figure.heading(), key) and state.lines.row(key) is not none { keys.has(key) }
    }
}

spec fn has_same_keys(before: State, after: State) -> Bool {
  every key: LineKey {
    (after.lines.row(key) is none) == (before.lines.row(key) is none)
  }
}

spec fn lines_at(state: State, keys: [LineKey]) -> [Line] {
  keys.map(key => state.lines.row(key) else Line {})
}

// A figure's spread is fair in any budget that has the same amounts for it, whatever else has
// moved.
proof fn spread_is_kept(
  before: State,
  after: State,
  figure: Figure,
  basis: [Line],
  spread: [Line],
  target: Int,
) {
  spec keys = keys_of(before, figure)
  spec now = lines_at(after, keys)

  require are_found(before, figure, keys, lines_of(before, figure)) and has_same_keys(before, after)
  require is_fair(keys, basis, spread, figure.period, target)
    and total(period_details(spread, figure.period)) == target
  require spreading.have_same_amounts(spread, now, figure.period)

  claim is_spread(before, after, figure, basis, target)

  rows_are_rewritten(before, after, figure.heading(), keys)
  spreading.same_total(spread, now, figure.period)
  spreading.same_fairness(keys, basis, spread, now, figure.period, target)
  prove lines_get_their_shares(paired(keys, basis), after, figure, target)
  if before.is_unnested() { departments_are_fair(before, after, figure, basis, target) }
}

// What `passing.spread_passing_over` claims of the lines that it returns.
spec fn is_step(
  keys: [LineKey],
  was: [Line],
  now: [Line],
  period: Period,
  target: Int,
  passed: [Figure],
) -> Bool {
  was.size == keys.size
    and moves_only_others(keys, was, now, period, passed)
    and total(period_details(now, period)) == target
    and is_fair(keys, as_if_held(keys, was, passed), now, period, target)
}

proof fn only_free_amounts_move(
  before: State,
  after: State,
  figure: Figure,
  new_lines: [Line],
  passed: [Figure],
) {
  spec keys = keys_of(before, figure)

  require are_found(before, figure, keys, lines_of(before, figure))
    and rewrites(before, after, keys, new_lines)
  require moves_only_others(keys, lines_of(before, figure), new_lines, figure.period, passed)

  claim moves_only_free_amounts(before, after, figure, passed) and has_same_keys(before, after)
  claim lines_at(after, keys) == new_lines
}

// ## The second step

// Whether the first step gave the figure these lines.
spec fn is_first_step(state: State, figure: Figure, new_lines: [Line], passed: [Figure]) -> Bool {
  (keys, was) = (keys_of(state, figure), lines_of(state, figure))
  are_found(state, figure, keys, was)
    and is_step(
      keys,
      was,
      new_lines,
      figure.period,
      total(period_details(new_lines, figure.period)),
      passed,
    )
}

// Whether `now` is `was`, with `new_lines` in place of those that have the keys `inner`.
spec fn has_new_lines(
  keys: [LineKey],
  was: [Line],
  now: [Line],
  inner: [LineKey],
  new_lines: [Line],
) -> Bool {
  was.size == keys.size
    and now.size == keys.size
    and new_lines.size == inner.size
    and (every at, key in keys { inner.has(key) or now[at] == was[at] })
    and every at, key in keys {
      every n in 0..inner.size { inner[n] != key or now[at] == new_lines[n] }
    }
}

proof fn next_covered_key(keys: [LineKey], heading: Heading, at: Int) {
  require 0 <= at < keys.size and covers(heading, keys[at])
  claim keys.filter(key => covers(heading, key)).get(keys[..at].count(key => covers(heading, key)))
    == keys[at]
}

proof fn inner_keys(rows: [figures.Row], inner: Figure, outer: Figure) {
  require is_inside(inner, outer)
  claim rows_under(rows, inner.heading()).map(row => row.0)
    == rows_under(rows, outer.heading())
      .map(row => row.0)
      .filter(key => covers(inner.heading(), key))

  figures.inside_is_an_order(inner, outer)
  if rows.size > 0 { inner_keys(rows[..rows.size - 1], inner, outer) }
}

// Whether `between` has the pin's lines as the first step left them.
spec fn is_between(
  state: State,
  enclosing: Figure,
  figure: Figure,
  new_lines: [Line],
  between: [Line],
  passed: [Figure],
) -> Bool {
  (keys, was) = (keys_of(state, enclosing), lines_of(state, enclosing))
  is_inside(figure, enclosing)
    and are_found(state, enclosing, keys, was)
    and is_first_step(state, figure, new_lines, passed)
    and has_new_lines(keys, was, between, keys_of(state, figure), new_lines)
}

proof fn first_step_stays_in_figure(
  state: State,
  enclosing: Figure,
  figure: Figure,
  new_lines: [Line],
  between: [Line],
  passed: [Figure],
) {
  spec keys = keys_of(state, enclosing)
  spec was = lines_of(state, enclosing)

  require is_between(state, enclosing, figure, new_lines, between, passed)

  claim moves_only_others(keys, was, between, figure.period, passed)
  claim every at, key in keys { covers(figure.heading(), key) or between[at] == was[at] }
}

// Moving money among held details changes the target that can be met by just as much.
proof fn same_room(a: [Line], b: [Line], period: Period) {
  spec was = period_details(a, period)
  spec now = period_details(b, period)

  require a.size == b.size and every at in 0..a.size {
    every month in 0..12 {
      a[at].months[month] == b[at].months[month]
        or (a[at].months[month].is_held and b[at].months[month].is_held)
    }
  }

  claim figures.free_total(was) == figures.free_total(now)
    and figures.free_count(was) == figures.free_count(now)

  if a.size > 0 {
    spec last = a.size - 1
    same_room(a[..last], b[..last], period)
  }
}

proof fn refusal_is_lack_of_room(all: [Detail], target: Int) {
  claim (spreading.refusal(all, target) is none) == can_move_by(all, target - total(all))
}

proof fn second_refusal(
  state: State,
  enclosing: Figure,
  figure: Figure,
  new_lines: [Line],
  between: [Line],
  passed: [Figure],
) {
  spec keys = keys_of(state, enclosing)
  spec target = total(details(state, enclosing))

  require is_between(state, enclosing, figure, new_lines, between, passed)

  claim (spreading.refusal(
    period_details(as_if_held(keys, between, passed + [figure]), enclosing.period),
    target,
  ) is none)
    == has_room(
      state,
      enclosing,
      passed + [figure],
      target - total(period_details(between, enclosing.period)),
    )

  spec basis = as_if_held(keys, between, passed + [figure])
  first_step_stays_in_figure(state, enclosing, figure, new_lines, between, passed)
  same_room(
    as_if_held(keys, lines_of(state, enclosing), passed + [figure]),
    basis,
    enclosing.period,
  )
  spreading.same_total(basis, between, enclosing.period)
  refusal_is_lack_of_room(period_details(basis, enclosing.period), target)
}

proof fn both_steps_are_kept(
  before: State,
  after: State,
  enclosing: Figure,
  figure: Figure,
  new_lines: [Line],
  between: [Line],
  last: [Line],
  passed: [Figure],
) {
  spec keys = keys_of(before, enclosing)
  spec inner = keys_of(before, figure)
  spec pinned_total = total(details(before, enclosing))
  spec target = total(period_details(new_lines, figure.period))

  require is_between(before, enclosing, figure, new_lines, between, passed)
  require is_step(keys, between, last, enclosing.period, pinned_total, passed + [figure])
  require rewrites(before, after, keys, last)

  claim is_spread(before, after, figure, first_basis(before, figure, passed), target)
  claim is_spread_back(before, after, enclosing, figure, passed)

  first_step_stays_in_figure(before, enclosing, figure, new_lines, between, passed)
  figures.inside_is_an_order(figure, enclosing)
  only_free_amounts_move(before, after, enclosing, last, passed)
  prove every at, key in keys {
    every month in 0..12 {
      if has_detail(figure, key, month) { last[at].months[month] == between[at].months[month] }
    }
  }

  prove every key in inner { keys.has(key) }
  spread_is_kept(before, after, figure, first_basis(before, figure, passed), new_lines, target)
  prove every at, key in keys {
    with_details_of(key, lines_of(before, enclosing)[at], after, figure) == between[at]
  }

  prove after_first_step(before, after, enclosing, figure) == between
  spread_is_kept(
    before,
    after,
    enclosing,
    as_if_held(keys, between, passed + [figure]),
    last,
    pinned_total,
  )
}

proof fn growth_is_in_period(before: [Line], after: [Line], period: Period) {
  require after.size == before.size
  require every at, was in before {
    every month in 0..12 {
      period.first <= month <= period.last or after[at].months[month] == was.months[month]
    }
  }

  claim after.sum(line => line.total()) - before.sum(line => line.total())
    == total(period_details(after, period)) - total(period_details(before, period))

  if before.size > 0 {
    spec last = before.size - 1
    growth_is_in_period(before[..last], after[..last], period)
    growth_of_line(before[last], after[last], period)
  }
}

proof fn growth_of_line(was: Line, now: Line, period: Period) {
  require every month in 0..12 {
    period.first <= month <= period.last or now.months[month] == was.months[month]
  }

  claim now.total() - was.total()
    == total(now.months[period.first..=period.last]) - total(was.months[period.first..=period.last])

  prove now.months[..period.first] == was.months[..period.first]
  prove now.months[period.last + 1..] == was.months[period.last + 1..]
}
