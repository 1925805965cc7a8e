// Works out the changes of a SET: one spread over its figure, and another over the pin around it.
part of commands

// Its claims are about any budget that has these changes, since `run` makes them afterward.
fn set(state: State, scope: Scope, target: Cents, pinned: [Scope]) -> List<LineChange> {
  claim if refusal_of_spread(state, scope, target, pinned) is some(reason) {
    fails reason
  } else {
    succeeds
  }

  claim if succeeds {
    growth_of(result) == growth_of_set(state, scope, target, pinned)
  }

  claim if succeeds and target == total(details(state, scope)) { result.is_empty() }
  claim if succeeds { state.can_take(result) and lines_added(result) == 0 }
  claim if succeeds {
    every after: State {
      if after.follows(state, result) { is_set(state, after, scope, target, pinned) }
    }
  }

  (keys, before) = state.lines_in(scope)
  proof figures.count_details(before, scope.period)
  if keys.is_empty() { fail Rejection.missing }
  spreading.check_holds(before, scope.period, target)

  passed = pinned.filter(figure => not scope.is_inside(figure))
  prove passed == passed_by(scope, pinned)
  spec basis = first_basis(state, scope, passed)
  proof spreading.same_total(basis, before, scope.period)
  proof refusal_is_lack_of_room(period_details(basis, scope.period), target)
  spread = passing.spread_around(keys, before, scope.period, target, passed)
  outer = pinned.filter(figure => scope.is_inside(figure))
  prove outer == pinned.filter(figure => is_inside(scope, figure))
  if pins.innermost(outer).first() is some(around) {
    return spread_back(state, around, scope, spread, passed)
  }

  changes = changes_between(keys, before, spread)
  proof changes_rewrite_lines(state, keys, before, spread, changes)
  proof growth_is_in_period(before, spread, scope.period)
  prove every after: State {
    if rewrites(state, after, keys, spread) { is_set(state, after, scope, target, pinned) }
  } by {
    only_free_amounts_move(state, after, scope, spread, passed)
    spread_is_kept(state, after, scope, basis, spread, target)
  }

  changes
}

// Returns the changes of both steps of a SET inside a pin. The first gave `scope` these new lines,
// and the second takes the pin that's around it back to the total that it had.
fn spread_back(
  state: State,
  around: Scope,
  scope: Scope,
  new_lines: [Line],
  passed: [Scope],
) -> List<LineChange> {
  spec target = total(period_details(new_lines, scope.period))
  proved require is_inside(scope, around) and is_first_step(state, scope, new_lines, passed)
  claim if has_room(state, around, passed + [scope], total(details(state, scope)) - target) {
    succeeds
  } else {
    fails :pinned
  }

  claim if succeeds {
    growth_of(result) == 0 and state.can_take(result) and lines_added(result) == 0
  }

  claim if succeeds and new_lines == lines_of(state, scope) { result.is_empty() }
  claim if succeeds {
    every after: State {
      if after.follows(state, result) {
        is_spread(state, after, scope, first_basis(state, scope, passed), target)
          and is_spread_back(state, after, around, scope, passed)
      }
    }
  }

  (keys, before) = state.lines_in(around)
  pinned_total: Cents = lines.total_in(before, around.period)
  proof inner_keys(state.lines.entries(), scope, around)
  between = with_new_lines(keys, before, scope, new_lines, proof_only(state))
  proof first_step_stays_in_scope(state, around, scope, new_lines, between, passed)
  proof growth_is_in_period(lines_of(state, scope), new_lines, scope.period)
  proof growth_is_in_period(before, between, around.period)
  proof second_refusal(state, around, scope, new_lines, between, passed)

  spread = passing.spread_around(keys, between, around.period, pinned_total, passed + [scope])
  changes = changes_between(keys, before, spread)
  proof changes_rewrite_lines(state, keys, before, spread, changes)
  proof growth_is_in_period(between, spread, around.period)
  prove every after: State {
    if rewrites(state, after, keys, spread) {
      is_spread(state, after, scope, first_basis(state, scope, passed), target)
        and is_spread_back(state, after, around, scope, passed)
    }
  } by {
    both_steps_are_kept(state, after, around, scope, new_lines, between, spread, passed)
  }

  changes
}

// Returns the lines, with `new_lines` in place of those that the scope covers.
fn with_new_lines(
  keys: [LineKey],
  before: [Line],
  scope: Scope,
  new_lines: [Line],
  state: ProofOnly<State>,
) -> List<Line> {
  spec inner = keys_of(state, scope)
  spec replaced = lines_of(state, scope)
  proved require before.size == keys.size
    and every at, key in keys { state.lines.row(key) == before[at] }
  proved require are_found(state, scope, inner, replaced) and new_lines.size == inner.size
  proved require inner == keys.filter(key => covers(scope.heading(), key))
  claim has_new_lines(keys, before, result, inner, new_lines)
  claim sum_of(result) - sum_of(before) == sum_of(new_lines) - sum_of(replaced)
  claim if new_lines == replaced { result == before }

  var after = copy before, used = 0
  for at, key in keys {
    invariant used == keys[..at].count(each => covers(scope.heading(), each)) and used <= inner.size
    invariant after.size == keys.size
      and every n in 0..keys.size { after[n] == before[n] or (n < at and inner.has(keys[n])) }
    invariant every done in 0..at {
      every n in 0..inner.size { inner[n] != keys[done] or after[done] == new_lines[n] }
    }

    invariant sum_of(after) - sum_of(before) == sum_of(new_lines[..used]) - sum_of(replaced[..used])

    if not scope.covers(key) { continue }
    proof next_covered_key(keys, scope.heading(), at)
    after[at] = new_lines[used]
    used += 1
  }

  after
}

// ## The terms of the claims

// All that `run` claims of the budget after a SET that has to keep these pins.
spec fn is_set(before: State, after: State, scope: Scope, target: Int, pinned: [Scope]) -> Bool {
  passed = passed_by(scope, pinned)
  is_spread(before, after, scope, first_basis(before, scope, passed), target)
    and match pin_around(scope, pinned) {
      some(around) => is_spread_back(before, after, around, scope, passed)
      none => moves_only_free_amounts(before, after, scope, passed)
    }
}

spec fn is_spread_back(
  before: State,
  after: State,
  around: Scope,
  scope: Scope,
  passed: [Scope],
) -> Bool {
  basis = as_if_held(
    keys_of(before, around),
    after_first_step(before, after, around, scope),
    passed + [scope],
  )
  is_spread(before, after, around, basis, total(details(before, around)))
    and moves_only_free_amounts(before, after, around, passed)
}

// `basis` has the figure's lines as one step found them, with a hold on all that it passes over.
// - **Totals.** The figure adds up to its target, to the cent.
// - **Shares.** Each of its lines and details is less than a cent from its exact share. A cut never
//   raises a detail, and a raise never cuts one.
// - **Departments.** Each department and each group of them, at every level, is less than a cent
//   from its exact share too.
spec fn is_spread(before: State, after: State, figure: Scope, basis: [Line], target: Int) -> Bool {
  keys = keys_of(before, figure)
  basis.size == keys.size
    and total(details(after, figure)) == target
    and lines_get_their_shares(paired(keys, basis), after, figure, target)
    and (not before.is_unnested()
      or departments_get_their_shares(paired(keys, basis), after, figure, target))
}

spec fn lines_get_their_shares(
  basis: [figures.Row],
  after: State,
  scope: Scope,
  target: Int,
) -> Bool {
  opaque
  all = period_details(basis.map(row => row.1), scope.period)
  every row in basis {
    after.lines.row(row.0) is some(now) and is_fair_to_line(row.1, now, scope.period, all, target)
  }
}

spec fn departments_get_their_shares(
  basis: [figures.Row],
  after: State,
  scope: Scope,
  target: Int,
) -> Bool {
  opaque
  every name: Text {
    if is_under(name, scope.department) {
      is_near_share(
        total(after.details_of((name, scope.expense), scope.period)),
        figures.details_under(basis, (name, scope.expense), scope.period),
        period_details(basis.map(row => row.1), scope.period),
        target,
      )
    }
  }
}

spec fn moves_only_free_amounts(
  before: State,
  after: State,
  scope: Scope,
  passed: [Scope],
) -> Bool {
  every_detail(before, after, (key, month, was, now) => {
    now == was
      or (has_detail(scope, key, month)
        and not was.is_held
        and not now.is_held
        and not is_passed(passed, key, month))
  })
}

spec fn refusal_of_spread(state: State, scope: Scope, target: Int, pinned: [Scope]) -> Rejection? {
  opaque
  was = details(state, scope)
  if was.size == 0 { return :missing }
  if spreading.refusal(was, target) is some(reason) { return reason }

  passed = passed_by(scope, pinned)
  if not has_room(state, scope, passed, target - total(was)) { return :pinned }
  around = pin_around(scope, pinned) else return none
  if has_room(state, around, passed + [scope], total(was) - target) { none } else { :pinned }
}

spec fn has_room(state: State, figure: Scope, passed: [Scope], growth: Int) -> Bool {
  can_move_by(period_details(first_basis(state, figure, passed), figure.period), growth)
}

// Whether the free details can take that much more, or less, with none going below zero.
spec fn can_move_by(all: [Detail], growth: Int) -> Bool {
  growth == 0 or (figures.free_count(all) > 0 and figures.free_total(all) + growth >= 0)
}

spec fn growth_of_set(state: State, scope: Scope, target: Int, pinned: [Scope]) -> Int {
  opaque
  if pin_around(scope, pinned) is none { target - total(details(state, scope)) } else { 0 }
}

spec fn passed_by(scope: Scope, pinned: [Scope]) -> [Scope] {
  pinned.filter(figure => not is_inside(scope, figure))
}

spec fn pin_around(scope: Scope, pinned: [Scope]) -> Scope? {
  pins.innermost_of(pinned.filter(figure => is_inside(scope, figure))).first()
}

// If pins nest, the one that's spread back is inside every pin that the figure is inside.
proof fn pin_around_is_innermost(scope: Scope, pinned: [Scope], figure: Scope) {
  require pinned.has(figure) and is_inside(scope, figure)
  require every other in pinned { figures.can_both_be_pinned(other, figure) }
  claim pin_around(scope, pinned) is some(around) and is_inside(around, figure)

  pins.has_an_innermost(pinned.filter(other => is_inside(scope, other)), figure)
  if pin_around(scope, pinned) is some(around) {
    figures.pins_around_are_nested(scope, around, figure)
  }
}

spec fn first_basis(state: State, figure: Scope, passed: [Scope]) -> [Line] {
  as_if_held(keys_of(state, figure), lines_of(state, figure), passed)
}

// The pin's lines as they were, but for the scope's details, which are as they end up.
spec fn after_first_step(before: State, after: State, around: Scope, scope: Scope) -> [Line] {
  rows_under(before.lines.entries(), around.heading())
    .map(row => with_details_of(row.0, row.1, after, scope))
}

spec fn with_details_of(key: LineKey, line: Line, state: State, figure: Scope) -> Line {
  opaque

  claim every month in 0..12 {
    result.months[month]
      == if has_detail(figure, key, month) {
        (state.lines.row(key) else line).months[month]
      } else {
        line.months[month]
      }
  }

  var mixed = line
  for month in 0..12 {
    if has_detail(figure, key, month) {
      mixed.months[month] = (state.lines.row(key) else line).months[month]
    }
  }

  mixed
}

spec fn keys_of(state: State, figure: Scope) -> [LineKey] {
  rows_under(state.lines.entries(), figure.heading()).map(row => row.0)
}

spec fn lines_of(state: State, figure: Scope) -> [Line] {
  rows_under(state.lines.entries(), figure.heading()).map(row => row.1)
}

spec fn sum_of(all: [Line]) -> Int { all.sum(line => line.total()) }

spec fn paired(keys: [LineKey], found: [Line]) -> [figures.Row] {
  require found.size == keys.size
  claim result.map(row => row.0) == keys and result.map(row => row.1) == found

  range_list(0, keys.size).map(at => (keys[at], found[at]))
}
