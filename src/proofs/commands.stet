// Lemmas that show that each command keeps the pins.
part of commands

proof fn an_innermost_lacks_lines(state: State, among: [Scope], figure: Scope, key: LineKey) {
  require among.has(figure) and not state.has_line(figure, key)
  claim pins.innermost_of(among).any(inner => not state.has_line(inner, key))

  pins.has_an_innermost(among, figure)
}

spec fn is_made_by(before: State, after: State, changes: [LineChange]) -> Bool {
  before.can_take(changes)
    and after.follows(before, changes)
    and state.accounts_for(changes, before.lines.entries(), after.lines.entries())
}

spec fn cents_at(line: Line?, month: Int) -> Int {
  if line is some(found) and 0 <= month < 12 { found.months[month].cents } else { 0 }
}

spec fn keeps_amounts(before: State, after: State, figure: Scope) -> Bool {
  every key: LineKey {
    every month in 0..12 {
      if has_detail(figure, key, month) {
        cents_at(after.lines.row(key), month) == cents_at(before.lines.row(key), month)
      }
    }
  }
}

proof fn total_follows_changes(before: State, after: State, changes: [LineChange], figure: Scope) {
  require is_made_by(before, after, changes)
  claim total(details(after, figure))
    == total(details(before, figure))
      + state.shift(changes, figure.heading(), figure.period, :cents)

  figures.tally_is_of_details(before.lines.entries(), figure.heading(), figure.period, :cents)
  figures.tally_is_of_details(after.lines.entries(), figure.heading(), figure.period, :cents)
}

proof fn change_misses_figure(change: LineChange, figure: Scope) {
  require every month in 0..12 {
    if has_detail(figure, change.key, month) {
      cents_at(change.after, month) == cents_at(change.before, month)
    }
  }

  claim change.shift(figure.heading(), figure.period, :cents) == 0

  line_adds_up(change.before, figure.period)
  line_adds_up(change.after, figure.period)
}

proof fn line_adds_up(line: Line?, period: Period) {
  claim figures.Measure.cents.of_line(line, period)
    == range_list(period.first, period.last + 1).sum(month => cents_at(line, month))
}

proof fn untouched_total_is_kept(
  before: State,
  after: State,
  changes: [LineChange],
  figure: Scope,
) {
  require is_made_by(before, after, changes) and keeps_amounts(before, after, figure)
  claim keeps_total(before, after, figure)

  total_follows_changes(before, after, changes, figure)
  prove every change in changes { change.shift(figure.heading(), figure.period, :cents) == 0 } by {
    change_misses_figure(change, figure)
  }
}

proof fn change_is_in_both(change: LineChange, inner: Scope, outer: Scope) {
  require is_inside(inner, outer)
  require change.before is some(was) and change.after is some(now) and every month in 0..12 {
    now.months[month] == was.months[month] or has_detail(inner, change.key, month)
  }

  claim change.shift(outer.heading(), outer.period, :cents)
    == change.shift(inner.heading(), inner.period, :cents)

  if covers(inner.heading(), change.key)
      and change.before is some(was)
      and change.after is some(now) {
    growth_of_line(was, now, inner.period)
    growth_of_line(was, now, outer.period)
  }
}

proof fn outer_total_is_kept(
  before: State,
  after: State,
  changes: [LineChange],
  inner: Scope,
  outer: Scope,
  passed: [Scope],
) {
  require is_made_by(before, after, changes) and is_inside(inner, outer)
  require moves_only_free_amounts(before, after, inner, passed)
    and keeps_total(before, after, inner)
  claim keeps_total(before, after, outer)

  total_follows_changes(before, after, changes, inner)
  total_follows_changes(before, after, changes, outer)
  prove every change in changes {
    change.shift(outer.heading(), outer.period, :cents)
      == change.shift(inner.heading(), inner.period, :cents)
  } by {
    change_is_in_both(change, inner, outer)
  }
}

// A pin is either passed over, or has the innermost one inside it.
proof fn set_keeps_pin(
  before: State,
  after: State,
  changes: [LineChange],
  scope: Scope,
  target: Int,
  pinned: [Scope],
  figure: Scope,
) {
  require is_made_by(before, after, changes) and is_set(before, after, scope, target, pinned)
  require pinned.has(figure) and every other in pinned { figures.can_both_be_pinned(other, figure) }
  claim keeps_total(before, after, figure)

  spec passed = passed_by(scope, pinned)
  if not is_inside(scope, figure) {
    prove passed.has(figure)
    untouched_total_is_kept(before, after, changes, figure)
  } else {
    pin_around_is_innermost(scope, pinned, figure)
    if pin_around(scope, pinned) is some(around) {
      outer_total_is_kept(before, after, changes, around, figure, passed)
    }
  }
}

proof fn command_keeps_pin(
  before: State,
  after: State,
  command: Command,
  changes: [LineChange],
  figure: Scope,
) {
  require is_made_by(before, after, changes) and is_carried_out(before, after, command)
  require before.has_nested_pins()
    and before.is_pinned(figure)
    and not is_about_pin(command, figure)
  require if command is :move(_) { shifts_no_pin(before, changes) }
  claim keeps_total(before, after, figure)

  match command {
    :set(scope, target) =>
      set_keeps_pin(before, after, changes, scope, target, before.pin_list(), figure)
    :pin(scope, some(target)) =>
      set_keeps_pin(before, after, changes, scope, target, other_pins(before, scope), figure)
    :move(_) => total_follows_changes(before, after, changes, figure)
    else => untouched_total_is_kept(before, after, changes, figure)
  }
}

proof fn command_keeps_a_line(before: State, after: State, command: Command, figure: Scope) {
  require is_carried_out(before, after, command) and before.has_line(figure, none)
  require if command is :remove(key) {
    before.is_pinned(figure) and not is_needed_by_a_pin(before, key)
  }

  require if command is :move(_) {
    before.is_pinned(figure) and refusal(before, command) is none
  }

  claim after.has_line(figure, none)

  if command is :move(move) { move_keeps_a_line(before, after, move, figure) }
}

proof fn pins_stay_sound(before: State, after: State, command: Command) {
  require before.has_sound_pins() and refusal(before, command) is none
  require is_carried_out(before, after, command) and updates_pins(before, after, command)
  require pinned_totals_stay_put(before, after, command) and after.pins.count_in(:all) <= max_pins
  claim after.has_sound_pins()

  prove after.has_nested_pins()
  prove every figure: Scope {
    if after.is_pinned(figure) { after.has_line(figure, none) }
  } by {
    command_keeps_a_line(before, after, command, figure)
  }
}
