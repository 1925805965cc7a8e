// The commands that edit the budget. Each works out all of its changes before any is made.
part proofs/commands

import ./figures {
  covers, has_detail, is_in_order, is_near_share, is_under, period_details, rows_under, total,
}
import ./lines { Cents, Detail, Line, LineKey }
import ./passing
import ./periods { Period }
import ./pins { PinChange, max_pins }
import ./protocol { Command }
import ./rejection { Rejection }
import ./rounding { is_between_departments }
import ./spreading { is_fair_to_line, is_fair_to_runs }
import ./state { LineChange, State, growth_of, lines_added, max_lines }
import ./views { Heading, Scope }

// Returns the reply.
pub fn run(edit state: State, editor: Str, command: Command) -> Text fails Rejection {
  // **Refusals.** An edit is refused exactly when there's a reason to, and then changes nothing.
  claim if refusal(old state, command) is some(reason) { fails reason } else { succeeds }
  claim if fails { identical(state, old state) }

  // **Holds.** Under every command, a held detail keeps its amount. It stays held, unless the
  // command is a RELEASE of a figure that has it.
  claim holds_stay_put(old state, state, command)

  // **Each command** does what it says, to its own line or figure, and leaves the rest alone.
  claim if succeeds {
    match command {
      :add(key) => swaps_line(old state, state, key, none, Line {})
      :remove(key) => swaps_line(old state, state, key, Line {}, none)
      :set(scope, _) => moves_only_free_amounts(old state, state, scope)
      :hold(scope) => marks_holds(old state, state, scope, true)
      :release(scope) => marks_holds(old state, state, scope, false)
      :pin(_, _) | :unpin(_) => has_same_lines(old state, state)
    }
  }

  // **Totals.** A figure that's set adds up to its target, to the cent.
  claim if succeeds and command is :set(scope, target) { total(details(state, scope)) == target }

  // **Shares.** Each of its lines and details is less than a cent from its exact share. A cut never
  // raises a detail, and a raise never cuts one.
  claim if succeeds and command is :set(scope, target) {
    lines_get_their_shares(old state, state, scope, target)
  }

  // **Departments.** Each department and each group of them, at every level, is less than a cent
  // from its exact share too.
  claim if succeeds and command is :set(scope, target) and (old state).is_unnested() {
    departments_get_their_shares(old state, state, scope, target)
  }

  // **No surprises.** Setting a total to its current value changes nothing.
  claim if command is :set(scope, target) and target == total(details(old state, scope)) {
    identical(state, old state)
  }

  // **Replies.** An edit takes the next revision exactly if it changes a line, and its reply says
  // so.
  claim if succeeds {
    if has_same_lines(old state, state) {
      identical(state, old state) and result == "OK {state.revision} unchanged\n"
    } else {
      state.revision == old state.revision + 1 and result == "OK {state.revision}\n"
    }
  }

  // **Watchers.** What's recorded for them is just what the edit did, under its editor's name.
  claim identical(state, old state)
    or (state.has_recorded_edit_of(old state) and state.last_edit_is_by(editor))

  // These are what the store's rules need.
  claim if (old state).is_valid() { state.is_valid() }
  claim state.lines.sum_change(old state.lines, line => line.total())
    == state.total - old state.total

  var changes = List<LineChange>(), pin_change: PinChange? = none
  match command {
    :add(key) => changes = add(state, key)
    :remove(key) => changes = remove(state, key)
    :set(scope, target) => changes = set(state, scope, target, state.pinned_figures())
    :hold(scope) => changes = set_holds(state, scope, is_held: true)
    :release(scope) => changes = set_holds(state, scope, is_held: false)
    :pin(scope, amount) => {
      pin_change = pin(state, scope, amount)
      if amount is some(target) {
        changes = set(state, scope, target, state.pinned_figures().filter(other => other != scope))
      }
    }
    :unpin(scope) => pin_change = unpin(state, scope)
  }

  if changes.is_empty() and pin_change is none { return "OK {state.revision} unchanged\n" }
  state.apply(editor, changes, pin_change)
  "OK {state.revision}\n"
}

fn add(state: State, key: LineKey) -> List<LineChange> {
  if state.lines.has(key) { fail Rejection.exists }
  if state.would_nest(key.0, key.1) { fail Rejection.nested }
  if state.lines.size() >= max_lines { fail Rejection.full }
  [LineChange { key, before: none, after: Line {} }]
}

// Only a blank line can go, so that a removal never moves a total.
fn remove(state: State, key: LineKey) -> List<LineChange> {
  line = state.lines.get(key) else fail Rejection.missing
  if line != Line {} or is_last_line_of_a_pin(state, key) { fail Rejection.in_use }
  [LineChange { key, before: line, after: none }]
}

// Each search may read the whole budget, and a line can be in every pin. But a pin has all the
// lines of those inside it, so it's enough to search the innermost, of which there are at most 12.
fn is_last_line_of_a_pin(state: State, key: LineKey) -> Bool {
  over_line = state.pinned_figures().filter(figure => figure.covers(key))
  pins.innermost(over_line).any(figure => not state.has_line_in(figure, besides: key))
}

// Its claims are about any budget that has these changes, since `run` makes them afterward.
fn set(state: State, scope: Scope, target: Cents, pinned: [Scope]) -> List<LineChange> {
  spec was = details(state, scope)
  claim if was.size == 0 {
    fails :missing
  } else if spreading.refusal(was, target) is some(reason) {
    fails reason
  } else {
    succeeds
  }

  claim if succeeds { growth_of(result) == target - total(was) }
  claim if succeeds and target == total(was) { result.is_empty() }
  claim if succeeds { state.can_take(result) and lines_added(result) == 0 }
  claim if succeeds {
    every after: State {
      if after.follows(state, result) { is_set(state, after, scope, target) }
    }
  }

  (keys, before) = state.lines_in(scope)
  proof figures.count_details(before, scope.period)
  if keys.is_empty() { fail Rejection.missing }
  spreading.check_holds(before, scope.period, target)
  passed = pinned.filter(figure => not scope.is_inside(figure))
  spread = passing.spread_around(keys, before, scope.period, target, passed)
  if pins.innermost(pinned.filter(figure => scope.is_inside(figure))).first() is some(around) {
    return spread_back(state, around, scope, spread, passed)
  }

  changes = changes_between(keys, before, spread)
  proof growth_is_in_period(before, spread, scope.period)
  prove every after: State {
    if after.follows(state, changes) { rewrites(state, after, keys, spread) }
  }

  prove every after: State {
    if rewrites(state, after, keys, spread) { is_set(state, after, scope, target) }
  } by {
    rows_are_rewritten(state, after, scope.heading(), keys, spread)
    if state.is_unnested() { departments_are_fair(state, after, scope, target) }
  }

  changes
}

// Returns the changes of both steps of a SET inside a pin. The first gave `scope` these new lines,
// and the second takes the pin that's around it back to the total that it had.
fn spread_back(
  state: State,
  around: Scope,
  scope: Scope,
  new_lines: [Line],
  passed: [Scope],
) -> List<LineChange> {
  (keys, before) = state.lines_in(around)
  pinned_total: Cents = lines.total_in(before, around.period)
  between = with_new_lines(keys, before, scope, new_lines)
  after = passing.spread_around(keys, between, around.period, pinned_total, passed + [scope])
  changes_between(keys, before, after)
}

// Returns the lines, with `new_lines` in place of those that the scope covers.
fn with_new_lines(keys: [LineKey], before: [Line], scope: Scope, new_lines: [Line]) -> List<Line> {
  var after = copy before, used = 0
  for at, key in keys {
    if not scope.covers(key) { continue }
    after[at] = new_lines[used]
    used += 1
  }

  after
}

fn set_holds(state: State, scope: Scope, is_held: Bool) -> List<LineChange> {
  claim if details(state, scope).size == 0 {
    fails :missing
  } else {
    succeeds and growth_of(result) == 0
  }

  claim if succeeds { state.can_take(result) and lines_added(result) == 0 }
  claim if succeeds {
    every after: State {
      if after.follows(state, result) { marks_holds(state, after, scope, is_held) }
    }
  }

  (keys, before) = state.lines_in(scope)
  proof figures.count_details(before, scope.period)
  if keys.is_empty() { fail Rejection.missing }
  marked = before.map(line => line.with_holds(scope.period, is_held))
  prove every at, line in before { marked[at].total() == line.total() }  // Holds move no money.
  changes_between(keys, before, marked)
}

fn pin(state: State, figure: Scope, amount: Cents?) -> PinChange? {
  if not state.has_line_in(figure) { fail Rejection.missing }

  pinned = state.pinned_amount(figure)
  if pinned is none {
    if state.pinned_figures().any(other => other.overlaps(figure)) { fail Rejection.overlaps }
    if state.pins.size() >= max_pins { fail Rejection.full }
  }

  cents: Cents = amount else lines.total_in(state.lines_in(figure).1, figure.period)
  if pinned == cents { none } else { PinChange { figure, cents } }
}

fn unpin(state: State, figure: Scope) -> PinChange? {
  if not state.has_line_in(figure) { fail Rejection.missing }
  if state.pinned_amount(figure) is none { none } else { PinChange { figure, cents: none } }
}

// Returns a change for each line that differs.
fn changes_between(keys: [LineKey], before: [Line], after: [Line]) -> List<LineChange> {
  proved require before.size == keys.size and after.size == keys.size and is_in_order(keys)
  claim result.all_distinct(change => change.key)
  claim growth_of(result) == after.sum(line => line.total()) - before.sum(line => line.total())
  claim every change in result {
    any at in 0..keys.size {
      change == change_at(keys, before, after, at) and after[at] != before[at]
    }
  }

  claim every at in 0..keys.size {
    after[at] == before[at] or result.has(change_at(keys, before, after, at))
  }

  var changes = List<LineChange>()
  for at, key in keys {
    invariant growth_of(changes)
      == after[..at].sum(line => line.total()) - before[..at].sum(line => line.total())
    invariant every change in changes {
      any n in 0..at {
        change == change_at(keys, before, after, n) and after[n] != before[n]
      }
    }

    if after[at] != before[at] {
      changes.push(LineChange { key, before: before[at], after: after[at] })
    }
  }

  changes
}

// ## The terms of the claims

spec fn details(state: State, scope: Scope) -> [Detail] {
  state.details_of(scope.heading(), scope.period)
}

// Why a command has to be refused, if it does.
spec fn refusal(state: State, command: Command) -> Rejection? {
  match command {
    :add(key) => {
      if state.lines.row(key) is not none { return :exists }
      if state.nests(key) { return :nested }
      if state.lines.count_in(:all) >= max_lines { :full } else { none }
    }
    :remove(key) => {
      line = state.lines.row(key) else return :missing
      if line.months.any(detail => detail.is_held or detail.cents > 0) { :in_use } else { none }
    }
    :set(scope, target) => {
      was = details(state, scope)
      if was.size == 0 { return :missing }
      if spreading.refusal(was, target) is some(reason) { return reason }

      // A valid state's total is the sum of its lines, so this is never below zero.
      if 0 <= state.total - total(was) + target <= lines.max_cents { none } else { :too_large }
    }
    :hold(scope) | :release(scope) | :pin(scope, _) | :unpin(scope) => if details(state, scope).size
        == 0 {
      :missing
    } else {
      none
    }
  }
}

spec fn has_same_lines(before: State, after: State) -> Bool {
  every key: LineKey { after.lines.row(key) == before.lines.row(key) }
}

spec fn holds_stay_put(before: State, after: State, command: Command) -> Bool {
  every key: LineKey {
    if before.lines.row(key) is some(was) {
      every month in 0..12 {
        if was.months[month].is_held {
          after.lines.row(key) is some(now)
            and now.months[month].cents == was.months[month].cents
            and (now.months[month].is_held
              or (command is :release(scope) and has_detail(scope, key, month)))
        }
      }
    }
  }
}

spec fn swaps_line(before: State, after: State, key: LineKey, was: Line?, now: Line?) -> Bool {
  before.lines.row(key) == was and after.lines.row(key) == now and every other: LineKey {
    other == key or after.lines.row(other) == before.lines.row(other)
  }
}

// Whether the budget has the same lines, and `rule` allows what became of each detail.
spec fn every_detail(
  before: State,
  after: State,
  rule: fn(LineKey, Int, Detail, Detail) -> Bool,
) -> Bool {
  every key: LineKey {
    match (before.lines.row(key), after.lines.row(key)) {
      (some(was), some(now)) => every month in 0..12 {
        rule(key, month, was.months[month], now.months[month])
      }
      (none, none) => true
      else => false
    }
  }
}

spec fn marks_holds(before: State, after: State, scope: Scope, is_held: Bool) -> Bool {
  every_detail(before, after, (key, month, was, now) => {
    now == if has_detail(scope, key, month) { Detail { ..was, is_held } } else { was }
  })
}

spec fn moves_only_free_amounts(before: State, after: State, scope: Scope) -> Bool {
  every_detail(before, after, (key, month, was, now) => {
    now == was or (has_detail(scope, key, month) and not was.is_held and not now.is_held)
  })
}

spec fn lines_get_their_shares(before: State, after: State, scope: Scope, target: Int) -> Bool {
  every key: LineKey {
    if covers(scope.heading(), key) and before.lines.row(key) is some(was) {
      after.lines.row(key) is some(now)
        and is_fair_to_line(was, now, scope.period, details(before, scope), target)
    }
  }
}

spec fn departments_get_their_shares(
  before: State,
  after: State,
  scope: Scope,
  target: Int,
) -> Bool {
  every name: Text {
    if is_under(name, scope.department) {
      is_near_share(
        total(after.details_of((name, scope.expense), scope.period)),
        before.details_of((name, scope.expense), scope.period),
        details(before, scope),
        target,
      )
    }
  }
}
