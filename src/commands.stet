// The commands that edit the budget. Each works out all of its changes before any is made.
part moving, setting, proofs/commands, proofs/moving, proofs/setting

import ./coverage
import ./figures {
  Row, covers, has_detail, is_in_order, is_inside, is_near_share, is_under, period_details,
  rows_under, total,
}
import ./lines { Cents, Detail, Line, LineKey, Move }
import ./names { Name }
import ./passing { as_if_held, is_passed, moves_only_others }
import ./periods { Period }
import ./pins { PinChange, max_pins }
import ./protocol { Command }
import ./rejection { Rejection }
import ./rounding { is_between_departments }
import ./spreading { is_fair, is_fair_to_line, is_fair_to_runs }
import ./state { LineChange, State, growth_of, lines_added, max_lines, shift }
import ./views { Heading, Figure }

// Returns the reply.
pub fn run(edit state: State, editor: Str, command: Command) -> Text fails Rejection {
  // **Refusals.** An edit is refused exactly when there's a reason to, and then changes nothing.
  claim if refusal(old state, command) is some(reason) { fails reason } else { succeeds }
  claim if fails { identical(state, old state) }

  // **Holds.** Under every command, a held detail keeps its amount. It stays held, unless the
  // command is a RELEASE of a figure that has it. A MOVE takes it along with its line.
  claim if succeeds { holds_stay_put(old state, state, command) }

  // **Pins.** A pinned total keeps its amount to the cent, under every command but a PIN or an
  // UNPIN of that very figure. That relies on pins being nested, which they always are.
  claim if (old state).has_nested_pins() { pinned_totals_stay_put(old state, state, command) }
  claim if (old state).has_sound_pins() { state.has_sound_pins() }

  // **Each command** does what it says, and leaves the rest alone. For SET, `is_set` has the rules
  // on totals and shares.
  claim if succeeds { is_carried_out(old state, state, command) }
  claim if succeeds { updates_pins(old state, state, command) }

  // **Moves.** No money is gained or lost, and no line is lost or doubled.
  claim if command is :move(_) {
    state.total == old state.total
      and state.lines.count_in(:all) == (old state.lines).count_in(:all)
  }

  // **No surprises.** Setting a total to its current value changes nothing.
  claim if command is :set(figure, target) and target == total(details(old state, figure)) {
    identical(state, old state)
  }

  // **Replies.** An edit takes the next revision exactly if it changes a line or a pin, and its
  // reply says so.
  claim if succeeds {
    if has_same_lines(old state, state) and state.has_pins_of(old state, none) {
      identical(state, old state) and result == "OK {state.revision} unchanged\n"
    } else {
      state.revision == old state.revision + 1 and result == "OK {state.revision}\n"
    }
  }

  // **Watchers.** What's recorded for them is just what the edit did, under its editor's name.
  claim identical(state, old state)
    or (state.has_recorded_edit_of(old state) and state.last_edit_is_by(editor))

  // These are what the store's rules need.
  claim if succeeds and command is :move(_) { state.has_every_line_of(old state) }
  claim if (old state).is_valid() { state.is_valid() }
  claim state.lines.sum_change(old state.lines, line => line.total())
    == state.total - old state.total

  var changes = List<LineChange>(), pin_change: PinChange? = none
  match command {
    :add(key) => changes = add(state, key)
    :remove(key) => changes = remove(state, key)
    :move(move) => changes = move_department(state, move)
    :set(figure, target) => changes = set(state, figure, target, state.pinned_figures())
    :hold(figure) => changes = set_holds(state, figure, is_held: true)
    :release(figure) => changes = set_holds(state, figure, is_held: false)
    :pin(figure, amount) => {
      pin_change = pin(state, figure, amount)
      if amount is some(target) {
        changes =
          set(state, figure, target, state.pinned_figures().filter(other => other != figure))
      }
    }
    :unpin(figure) => pin_change = unpin(state, figure)
  }

  if changes.is_empty() and pin_change is none { return "OK {state.revision} unchanged\n" }
  spec made = changes
  state.apply(editor, changes, pin_change)
  prove is_made_by(old state, state, made) and is_carried_out(old state, state, command)
  prove every figure: Figure {
    if command == :pin(figure, none) { keeps_total(old state, state, figure) }
  } by {
    untouched_total_is_kept(old state, state, made, figure)
  }

  prove if command is :move(_) {
    state.has_every_line_of(old state) and (not (old state).is_unnested() or state.is_unnested())
  } by {
    if command is :move(move) { move_keeps_the_budget(old state, state, move) }
  }

  prove updates_pins(old state, state, command)
  prove every figure: Figure {
    if (old state).has_nested_pins()
        and (old state).is_pinned(figure)
        and not is_about_pin(command, figure) {
      keeps_total(old state, state, figure)
    }
  } by {
    command_keeps_pin(old state, state, command, made, figure)
  }

  prove if (old state).has_sound_pins() { state.has_sound_pins() } by {
    pins_stay_sound(old state, state, command)
  }

  "OK {state.revision}\n"
}

fn add(state: State, key: LineKey) -> List<LineChange> {
  if state.lines.has(key) { fail Rejection.exists }
  if state.would_nest(key.0, key.1) { fail Rejection.nested }
  if state.lines.size() >= max_lines { fail Rejection.full }
  [LineChange { key, before: none, after: Line {} }]
}

// Only a blank line can go, so that a removal never moves a total.
fn remove(state: State, key: LineKey) -> List<LineChange> {
  line = state.lines.get(key) else fail Rejection.missing
  if line != Line {} or is_last_line_of_a_pin(state, key) { fail Rejection.in_use }
  [LineChange { key, before: line, after: none }]
}

// Each search may read the whole budget, and a line can be in every pin. But a pin has all the
// lines of those inside it, so it's enough to search the innermost, of which there are at most 12.
fn is_last_line_of_a_pin(state: State, key: LineKey) -> Bool {
  claim result == is_needed_by_a_pin(state, key)

  over_line = state.pinned_figures().filter(figure => figure.covers(key))
  prove every figure in over_line {
    if not state.has_line(figure, key) {
      pins.innermost_of(over_line).any(inner => not state.has_line(inner, key))
    }
  } by {
    an_innermost_lacks_lines(state, over_line, figure, key)
  }

  pins.innermost(over_line).any(figure => not state.has_line_in(figure, besides: key))
}

fn set_holds(state: State, figure: Figure, is_held: Bool) -> List<LineChange> {
  claim if details(state, figure).size == 0 {
    fails :missing
  } else {
    succeeds and growth_of(result) == 0
  }

  claim if succeeds { state.can_take(result) and lines_added(result) == 0 }
  claim if succeeds {
    every after: State {
      if after.follows(state, result) { marks_holds(state, after, figure, is_held) }
    }
  }

  (keys, before) = state.lines_in(figure)
  proof figures.count_details(before, figure.period)
  if keys.is_empty() { fail Rejection.missing }
  marked = before.map(line => line.with_holds(figure.period, is_held))
  prove every at, line in before { marked[at].total() == line.total() }  // Holds move no money.
  changes_between(keys, before, marked)
}

fn pin(state: State, figure: Figure, amount: Cents?) -> PinChange? {
  spec wanted = if amount is some(target) { Int(target) } else { total(details(state, figure)) }
  claim if refusal_of_pin(state, figure) is some(reason) { fails reason } else { succeeds }
  claim if succeeds {
    match result {
      some(change) => change.figure == figure
        and change.cents != state.pin_on(figure)
        and change.cents is some(now)
        and now == wanted
      none => state.pin_on(figure) is some(was) and was == wanted
    }
  }

  if not state.has_line_in(figure) { fail Rejection.missing }

  pinned = state.pinned_amount(figure)
  if pinned is none {
    if state.pinned_figures().any(other => other.overlaps(figure)) { fail Rejection.overlaps }
    if state.pins.size() >= max_pins { fail Rejection.full }
  }

  cents: Cents = amount else lines.total_in(state.lines_in(figure).1, figure.period)
  if pinned == cents { none } else { PinChange { figure, cents } }
}

fn unpin(state: State, figure: Figure) -> PinChange? {
  if not state.has_line_in(figure) { fail Rejection.missing }
  if state.pinned_amount(figure) is none { none } else { PinChange { figure, cents: none } }
}

// Returns a change for each line that differs.
fn changes_between(keys: [LineKey], before: [Line], after: [Line]) -> List<LineChange> {
  proved require before.size == keys.size and after.size == keys.size and is_in_order(keys)
  claim result.all_distinct(change => change.key) and lines_added(result) == 0
  claim growth_of(result) == after.sum(line => line.total()) - before.sum(line => line.total())
  claim are_differences(result, keys, before, after)

  var changes = List<LineChange>()
  for at, key in keys {
    invariant growth_of(changes)
      == after[..at].sum(line => line.total()) - before[..at].sum(line => line.total())
    invariant every change in changes {
      any n in 0..at {
        change == change_at(keys, before, after, n) and after[n] != before[n]
      }
    }

    if after[at] != before[at] {
      changes.push(LineChange { key, before: before[at], after: after[at] })
    }
  }

  changes
}

// ## The terms of the claims

spec fn details(state: State, figure: Figure) -> [Detail] {
  state.details_of(figure.heading(), figure.period)
}

// Why a command has to be refused, if it does.
spec fn refusal(state: State, command: Command) -> Rejection? {
  match command {
    :add(key) => {
      if state.lines.row(key) is not none { return :exists }
      if state.nests(key) { return :nested }
      if state.lines.count_in(:all) >= max_lines { :full } else { none }
    }
    :remove(key) => {
      line = state.lines.row(key) else return :missing
      if line.months.any(detail => detail.is_held or detail.cents > 0) { return :in_use }
      if is_needed_by_a_pin(state, key) { :in_use } else { none }
    }
    :move(move) => refusal_of_move(state, move)
    :set(figure, target) => refusal_of_amount(state, figure, target, state.pin_list())
    :hold(figure) | :release(figure) => if details(state, figure).size == 0 {
      :missing
    } else {
      none
    }
    :pin(figure, amount) => {
      if refusal_of_pin(state, figure) is some(reason) { return reason }
      target = amount else return none
      refusal_of_amount(state, figure, target, other_pins(state, figure))
    }
    :unpin(figure) => if state.has_line(figure, none) { none } else { :missing }
  }
}

spec fn refusal_of_amount(
  state: State,
  figure: Figure,
  target: Int,
  pinned: [Figure],
) -> Rejection? {
  if refusal_of_spread(state, figure, target, pinned) is some(reason) { return reason }

  // A valid state's total is the sum of its lines, so this is never below zero.
  new_total = state.total + growth_of_set(state, figure, target, pinned)
  if 0 <= new_total <= lines.max_cents { none } else { :too_large }
}

spec fn refusal_of_pin(state: State, figure: Figure) -> Rejection? {
  if not state.has_line(figure, none) { return :missing }
  if state.is_pinned(figure) { return none }
  if state.pin_list().any(other => not figures.can_both_be_pinned(other, figure)) {
    return :overlaps
  }

  if state.pins.count_in(:all) >= 1_000 { :full } else { none }
}

spec fn is_carried_out(before: State, after: State, command: Command) -> Bool {
  match command {
    :add(key) => swaps_line(before, after, key, none, Line {})
    :remove(key) => swaps_line(before, after, key, Line {}, none)
    :move(move) => is_moved(before, after, move)
    :set(figure, target) => is_set(before, after, figure, target, before.pin_list())
    :pin(figure, some(target)) => is_set(before, after, figure, target, other_pins(before, figure))
    :hold(figure) => marks_holds(before, after, figure, true)
    :release(figure) => marks_holds(before, after, figure, false)
    :pin(_, none) | :unpin(_) => has_same_lines(before, after)
  }
}

// Whether a PIN has pinned its figure's new total, an UNPIN has removed its pin, and no other pin
// has changed.
spec fn updates_pins(before: State, after: State, command: Command) -> Bool {
  every figure: Figure {
    if not is_about_pin(command, figure) {
      after.pin_on(figure) == before.pin_on(figure)
    } else if command is :unpin(_) {
      not after.is_pinned(figure)
    } else {
      after.pin_on(figure) is some(cents) and cents == total(details(after, figure))
    }
  }
}

spec fn is_needed_by_a_pin(state: State, key: LineKey) -> Bool {
  state.pin_list().any(figure => covers(figure.heading(), key) and not state.has_line(figure, key))
}

spec fn other_pins(state: State, figure: Figure) -> [Figure] {
  state.pin_list().filter(other => other != figure)
}

spec fn is_about_pin(command: Command, figure: Figure) -> Bool {
  match command {
    :pin(named, _) | :unpin(named) => named == figure
    else => false
  }
}

spec fn pinned_totals_stay_put(before: State, after: State, command: Command) -> Bool {
  every figure: Figure {
    if before.is_pinned(figure) and not is_about_pin(command, figure) {
      keeps_total(before, after, figure)
    }
  }
}

spec fn keeps_total(before: State, after: State, figure: Figure) -> Bool {
  total(details(after, figure)) == total(details(before, figure))
}

spec fn has_same_lines(before: State, after: State) -> Bool {
  every key: LineKey { after.lines.row(key) == before.lines.row(key) }
}

spec fn holds_stay_put(before: State, after: State, command: Command) -> Bool {
  every key: LineKey {
    if before.lines.row(key) is some(was) {
      every month in 0..12 {
        if was.months[month].is_held {
          after.lines.row(if command is :move(move) { move.key_after(key) } else { key })
              is some(now)
            and now.months[month].cents == was.months[month].cents
            and (now.months[month].is_held
              or (command is :release(figure) and has_detail(figure, key, month)))
        }
      }
    }
  }
}

spec fn swaps_line(before: State, after: State, key: LineKey, was: Line?, now: Line?) -> Bool {
  before.lines.row(key) == was and after.lines.row(key) == now and every other: LineKey {
    other == key or after.lines.row(other) == before.lines.row(other)
  }
}

// Whether the budget has the same lines, and `rule` allows what became of each detail.
spec fn every_detail(
  before: State,
  after: State,
  rule: fn(LineKey, Int, Detail, Detail) -> Bool,
) -> Bool {
  every key: LineKey {
    match (before.lines.row(key), after.lines.row(key)) {
      (some(was), some(now)) => every month in 0..12 {
        rule(key, month, was.months[month], now.months[month])
      }
      (none, none) => true
      else => false
    }
  }
}

spec fn marks_holds(before: State, after: State, figure: Figure, is_held: Bool) -> Bool {
  every_detail(before, after, (key, month, was, now) => {
    now == if has_detail(figure, key, month) { Detail { ..was, is_held } } else { was }
  })
}
