// Works out the changes of a SET: one spread over its figure, and another over the enclosing pin.
part of commands

// Its claims are about any budget that has these changes, since `run` makes them afterward.
fn set(state: State, figure: Figure, target: Cents, pinned: [Figure]) -> List<LineChange> {
  claim if refusal_of_spread(state, figure, target, pinned) is some(reason) {
    fails reason
  } else {
    succeeds
  }

  claim if succeeds {
    growth_of(result) == growth_of_set(state, figure, target, pinned)
  }

  claim if succeeds and target == total(details(state, figure)) { result.is_empty() }
  claim if succeeds { state.can_take(result) and lines_added(result) == 0 }
  claim if succeeds {
    every after: State {
      if after.follows(state, result) { is_set(state, after, figure, target, pinned) }
    }
  }

  (keys, before) = state.lines_in(figure)
  proof figures.count_details(before, figure.period)
  if keys.is_empty() { fail Rejection.missing }

  // `held` and `below_held` count only real holds, and come before `pinned`. A spread that passes
  // over pins takes their details for held ones too, so it can't tell those refusals apart. One
  // that passes over none could, but only after it had copied every detail.
  spreading.check_holds(before, figure.period, target)

  passed = pinned.filter(pin => not figure.is_inside(pin))
  prove passed == passed_by(figure, pinned)
  spec basis = first_basis(state, figure, passed)
  proof spreading.same_total(basis, before, figure.period)
  proof refusal_is_lack_of_room(period_details(basis, figure.period), target)
  spread = passing.spread_passing_over(keys, before, figure.period, target, passed)
  outer = pinned.filter(pin => figure.is_inside(pin))
  prove outer == pinned.filter(pin => is_inside(figure, pin))
  if pins.innermost(outer).first() is some(enclosing) {
    return spread_back(state, enclosing, figure, spread, passed)
  }

  changes = changes_between(keys, before, spread)
  proof changes_rewrite_lines(state, keys, before, spread, changes)
  proof growth_is_in_period(before, spread, figure.period)
  prove every after: State {
    if rewrites(state, after, keys, spread) { is_set(state, after, figure, target, pinned) }
  } by {
    only_free_amounts_move(state, after, figure, spread, passed)
    spread_is_kept(state, after, figure, basis, spread, target)
  }

  changes
}

// Returns the changes of both steps of a SET inside a pin. The first gave `figure` these new lines,
// and the second takes the enclosing pin back to the total that it had.
fn spread_back(
  state: State,
  enclosing: Figure,
  figure: Figure,
  new_lines: [Line],
  passed: [Figure],
) -> List<LineChange> {
  spec target = total(period_details(new_lines, figure.period))
  proved require is_inside(figure, enclosing) and is_first_step(state, figure, new_lines, passed)
  claim if has_room(state, enclosing, passed + [figure], total(details(state, figure)) - target) {
    succeeds
  } else {
    fails :pinned
  }

  claim if succeeds {
    growth_of(result) == 0 and state.can_take(result) and lines_added(result) == 0
  }

  claim if succeeds and new_lines == lines_of(state, figure) { result.is_empty() }
  claim if succeeds {
    every after: State {
      if after.follows(state, result) {
        is_spread(state, after, figure, first_basis(state, figure, passed), target)
          and is_spread_back(state, after, enclosing, figure, passed)
      }
    }
  }

  (keys, before) = state.lines_in(enclosing)
  pinned_total: Cents = lines.total_in(before, enclosing.period)
  proof inner_keys(state.lines.entries(), figure, enclosing)
  between = with_new_lines(keys, before, figure, new_lines, proof_only(state))
  proof first_step_stays_in_figure(state, enclosing, figure, new_lines, between, passed)
  proof growth_is_in_period(lines_of(state, figure), new_lines, figure.period)
  proof growth_is_in_period(before, between, enclosing.period)
  proof second_refusal(state, enclosing, figure, new_lines, between, passed)

  spread =
    passing.spread_passing_over(keys, between, enclosing.period, pinned_total, passed + [figure])
  changes = changes_between(keys, before, spread)
  proof changes_rewrite_lines(state, keys, before, spread, changes)
  proof growth_is_in_period(between, spread, enclosing.period)
  prove every after: State {
    if rewrites(state, after, keys, spread) {
      is_spread(state, after, figure, first_basis(state, figure, passed), target)
        and is_spread_back(state, after, enclosing, figure, passed)
    }
  } by {
    both_steps_are_kept(state, after, enclosing, figure, new_lines, between, spread, passed)
  }

  changes
}

// Returns the lines, with `new_lines` in place of those that the figure covers.
fn with_new_lines(
  keys: [LineKey],
  before: [Line],
  figure: Figure,
  new_lines: [Line],
  state: ProofOnly<State>,
) -> List<Line> {
  spec inner = keys_of(state, figure)
  spec replaced = lines_of(state, figure)
  proved require before.size == keys.size
    and every at, key in keys { state.lines.row(key) == before[at] }
  proved require are_found(state, figure, inner, replaced) and new_lines.size == inner.size
  proved require inner == keys.filter(key => covers(figure.heading(), key))
  claim has_new_lines(keys, before, result, inner, new_lines)
  claim sum_of(result) - sum_of(before) == sum_of(new_lines) - sum_of(replaced)
  claim if new_lines == replaced { result == before }

  var after = copy before, used = 0
  for at, key in keys {
    invariant used == keys[..at].count(each => covers(figure.heading(), each))
      and used <= inner.size
    invariant after.size == keys.size
      and every n in 0..keys.size { after[n] == before[n] or (n < at and inner.has(keys[n])) }
    invariant every done in 0..at {
      every n in 0..inner.size { inner[n] != keys[done] or after[done] == new_lines[n] }
    }

    invariant sum_of(after) - sum_of(before) == sum_of(new_lines[..used]) - sum_of(replaced[..used])

    if not figure.covers(key) { continue }
    proof next_covered_key(keys, figure.heading(), at)
    after[at] = new_lines[used]
    used += 1
  }

  after
}

// ## The terms of the claims

// All that `run` claims of the budget after a SET that has to keep these pins.
spec fn is_set(before: State, after: State, figure: Figure, target: Int, pinned: [Figure]) -> Bool {
  passed = passed_by(figure, pinned)
  is_spread(before, after, figure, first_basis(before, figure, passed), target)
    and match enclosing_pin(figure, pinned) {
      some(enclosing) => is_spread_back(before, after, enclosing, figure, passed)
      none => moves_only_free_amounts(before, after, figure, passed)
    }
}

spec fn is_spread_back(
  before: State,
  after: State,
  enclosing: Figure,
  figure: Figure,
  passed: [Figure],
) -> Bool {
  basis = as_if_held(
    keys_of(before, enclosing),
    after_first_step(before, after, enclosing, figure),
    passed + [figure],
  )
  is_spread(before, after, enclosing, basis, total(details(before, enclosing)))
    and moves_only_free_amounts(before, after, enclosing, passed)
}

// `basis` has the figure's lines as one step found them, with a hold on all that it passes over.
// - **Totals.** The figure adds up to its target, to the cent.
// - **Shares.** Each of its lines and details is less than a cent from its exact share. A cut never
//   raises a detail, and a raise never cuts one.
// - **Departments.** Each department and each group of them, at every level, is less than a cent
//   from its exact share too.
spec fn is_spread(before: State, after: State, figure: Figure, basis: [Line], target: Int) -> Bool {
  keys = keys_of(before, figure)
  basis.size == keys.size
    and total(details(after, figure)) == target
    and lines_get_their_shares(paired(keys, basis), after, figure, target)
    and (not before.is_unnested()
      or departments_get_their_shares(paired(keys, basis), after, figure, target))
}

spec fn lines_get_their_shares(
  basis: [figures.Row],
  after: State,
  figure: Figure,
  target: Int,
) -> Bool {
  opaque
  all = period_details(basis.map(row => row.1), figure.period)
  every row in basis {
    after.lines.row(row.0) is some(now) and is_fair_to_line(row.1, now, figure.period, all, target)
  }
}

spec fn departments_get_their_shares(
  basis: [figures.Row],
  after: State,
  figure: Figure,
  target: Int,
) -> Bool {
  opaque
  every name: Text {
    if is_under(name, figure.department) {
      is_near_share(
        total(after.details_of((name, figure.expense), figure.period)),
        figures.details_under(basis, (name, figure.expense), figure.period),
        period_details(basis.map(row => row.1), figure.period),
        target,
      )
    }
  }
}

spec fn moves_only_free_amounts(
  before: State,
  after: State,
  figure: Figure,
  passed: [Figure],
) -> Bool {
  every_detail(before, after, (key, month, was, now) => {
    now == was
      or (has_detail(figure, key, month)
        and not was.is_held
        and not now.is_held
        and not is_passed(passed, key, month))
  })
}

spec fn refusal_of_spread(
  state: State,
  figure: Figure,
  target: Int,
  pinned: [Figure],
) -> Rejection? {
  opaque
  was = details(state, figure)
  if was.size == 0 { return :missing }
  if spreading.refusal(was, target) is some(reason) { return reason }

  passed = passed_by(figure, pinned)
  if not has_room(state, figure, passed, target - total(was)) { return :pinned }
  enclosing = enclosing_pin(figure, pinned) else return none
  if has_room(state, enclosing, passed + [figure], total(was) - target) { none } else { :pinned }
}

spec fn has_room(state: State, figure: Figure, passed: [Figure], growth: Int) -> Bool {
  can_move_by(period_details(first_basis(state, figure, passed), figure.period), growth)
}

// Whether the free details can take that much more, or less, with none going below zero.
spec fn can_move_by(all: [Detail], growth: Int) -> Bool {
  growth == 0 or (figures.free_count(all) > 0 and figures.free_total(all) + growth >= 0)
}

spec fn growth_of_set(state: State, figure: Figure, target: Int, pinned: [Figure]) -> Int {
  opaque
  if enclosing_pin(figure, pinned) is none { target - total(details(state, figure)) } else { 0 }
}

spec fn passed_by(figure: Figure, pinned: [Figure]) -> [Figure] {
  pinned.filter(pin => not is_inside(figure, pin))
}

spec fn enclosing_pin(figure: Figure, pinned: [Figure]) -> Figure? {
  pins.innermost_of(pinned.filter(pin => is_inside(figure, pin))).first()
}

// If pins nest, the one that's spread back is inside every pin that the figure is inside.
proof fn enclosing_pin_is_innermost(figure: Figure, pinned: [Figure], pin: Figure) {
  require pinned.has(pin) and is_inside(figure, pin)
  require every other in pinned { figures.can_both_be_pinned(other, pin) }
  claim enclosing_pin(figure, pinned) is some(enclosing) and is_inside(enclosing, pin)

  pins.has_an_innermost(pinned.filter(other => is_inside(figure, other)), pin)
  if enclosing_pin(figure, pinned) is some(enclosing) {
    figures.enclosing_pins_are_nested(figure, enclosing, pin)
  }
}

spec fn first_basis(state: State, figure: Figure, passed: [Figure]) -> [Line] {
  as_if_held(keys_of(state, figure), lines_of(state, figure), passed)
}

// The pin's lines as they were, but for the figure's details, which are as they end up.
spec fn after_first_step(before: State, after: State, enclosing: Figure, figure: Figure) -> [Line] {
  rows_under(before.lines.entries(), enclosing.heading())
    .map(row => with_details_of(row.0, row.1, after, figure))
}

spec fn with_details_of(key: LineKey, line: Line, state: State, figure: Figure) -> Line {
  opaque

  claim every month in 0..12 {
    result.months[month]
      == if has_detail(figure, key, month) {
        (state.lines.row(key) else line).months[month]
      } else {
        line.months[month]
      }
  }

  var mixed = line
  for month in 0..12 {
    if has_detail(figure, key, month) {
      mixed.months[month] = (state.lines.row(key) else line).months[month]
    }
  }

  mixed
}

spec fn keys_of(state: State, figure: Figure) -> [LineKey] {
  rows_under(state.lines.entries(), figure.heading()).map(row => row.0)
}

spec fn lines_of(state: State, figure: Figure) -> [Line] {
  rows_under(state.lines.entries(), figure.heading()).map(row => row.1)
}

spec fn sum_of(all: [Line]) -> Int { all.sum(line => line.total()) }

spec fn paired(keys: [LineKey], found: [Line]) -> [figures.Row] {
  require found.size == keys.size
  claim result.map(row => row.0) == keys and result.map(row => row.1) == found

  range_list(0, keys.size).map(at => (keys[at], found[at]))
}
