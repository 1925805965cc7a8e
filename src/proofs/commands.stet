// Lemmas that show that each command keeps the pins.
part of commands

proof fn an_innermost_lacks_lines(state: State, among: [Figure], figure: Figure, key: LineKey) {
  require among.has(figure) and not state.has_line(figure, key)
  claim pins.innermost_of(among).any(inner => not state.has_line(inner, key))

  pins.has_an_innermost(among, figure)
}

spec fn is_made_by(before: State, after: State, changes: [LineChange]) -> Bool {
  before.can_take(changes)
    and after.follows(before, changes)
    and state.accounts_for(changes, before.lines.entries(), after.lines.entries())
}

spec fn cents_at(line: Line?, month: Int) -> Int {
  if line is some(found) and 0 <= month < 12 { found.months[month].cents } else { 0 }
}

spec fn keeps_amounts(before: State, after: State, figure: Figure) -> Bool {
  every key: LineKey {
    every month in 0..12 {
      if has_detail(figure, key, month) {
        cents_at(after.lines.row(key), month) == cents_at(before.lines.row(key), month)
      }
    }
  }
}

proof fn total_follows_changes(before: State, after: State, changes: [LineChange], figure: Figure) {
  require is_made_by(before, after, changes)
  claim total(details(after, figure))
    == total(details(before, figure))
      + state.shift(changes, figure.heading(), figure.period, :cents)

  figures.tally_is_of_details(before.lines.entries(), figure.heading(), figure.period, :cents)
  figures.tally_is_of_details(after.lines.entries(), figure.heading(), figure.period, :cents)
}

proof fn change_misses_figure(change: LineChange, figure: Figure) {
  require every month in 0..12 {
    if has_detail(figure, change.key, month) {
      cents_at(change.after, month) == cents_at(change.before, month)
    }
  }

  claim change.shift(figure.heading(), figure.period, :cents) == 0

  line_adds_up(change.before, figure.period)
  line_adds_up(change.after, figure.period)
}

proof fn line_adds_up(line: Line?, period: Period) {
  claim figures.Measure.cents.of_line(line, period)
    == range_list(period.first, period.last + 1).sum(month => cents_at(line, month))
}

proof fn untouched_total_is_kept(
  before: State,
  after: State,
  changes: [LineChange],
  figure: Figure,
) {
  require is_made_by(before, after, changes) and keeps_amounts(before, after, figure)
  claim keeps_total(before, after, figure)

  total_follows_changes(before, after, changes, figure)
  prove every change in changes { change.shift(figure.heading(), figure.period, :cents) == 0 } by {
    change_misses_figure(change, figure)
  }
}

proof fn change_is_in_both(change: LineChange, inner: Figure, outer: Figure) {
  require is_inside(inner, outer)
  require change.before is some(was) and change.after is some(now) and every month in 0..12 {
    now.months[month] == was.months[month] or has_detail(inner, change.key, month)
  }

  claim change.shift(outer.heading(), outer.period, :cents)
    == change.shift(inner.heading(), inner.period, :cents)

  if covers(inner.heading(), change.key)
      and change.before is some(was)
      and change.after is some(now) {
    growth_of_line(was, now, inner.period)
    growth_of_line(was, now, outer.period)
  }
}

proof fn outer_total_is_kept(
  before: State,
  after: State,
  changes: [LineChange],
  inner: Figure,
  outer: Figure,
  passed: [Figure],
) {
  require is_made_by(before, after, changes) and is_inside(inner, outer)
  require moves_only_free_amounts(before, after, inner, passed)
    and keeps_total(before, after, inner)
  claim keeps_total(before, after, outer)

  total_follows_changes(before, after, changes, inner)
  total_follows_changes(before, after, changes, outer)
  prove every change in changes {
    change.shift(outer.heading(), outer.period, :cents)
      == change.shift(inner.heading(), inner.period, :cents)
  } by {
    change_is_in_both(change, inner, outer)
  }
}

// A pin is either passed over, or has the innermost one inside it.
proof fn set_keeps_pin(
  before: State,
  after: State,
  changes: [LineChange],
  figure: Figure,
  target: Int,
  pinned: [Figure],
  pin: Figure,
) {
  require is_made_by(before, after, changes) and is_set(before, after, figure, target, pinned)
  require pinned.has(pin) and every other in pinned { figures.can_both_be_pinned(other, pin) }
  claim keeps_total(before, after, pin)

  spec passed = passed_by(figure, pinned)
  if not is_inside(figure, pin) {
    prove passed.has(pin)
    untouched_total_is_kept(before, after, changes, pin)
  } else {
    enclosing_pin_is_innermost(figure, pinned, pin)
    if enclosing_pin(figure, pinned) is some(enclosing) {
      outer_total_is_kept(before, after, changes, enclosing, pin, passed)
    }
  }
}

proof fn command_keeps_pin(
  before: State,
  after: State,
  command: Command,
  changes: [LineChange],
  pin: Figure,
) {
  require is_made_by(before, after, changes) and is_carried_out(before, after, command)
  require before.has_nested_pins() and before.is_pinned(pin) and not is_about_pin(command, pin)
  require if command is :move(_) { shifts_no_pin(before, changes) }
  claim keeps_total(before, after, pin)

  match command {
    :set(figure, target) =>
      set_keeps_pin(before, after, changes, figure, target, before.pin_list(), pin)
    :pin(figure, some(target)) =>
      set_keeps_pin(before, after, changes, figure, target, other_pins(before, figure), pin)
    :move(_) => total_follows_changes(before, after, changes, pin)
    else => untouched_total_is_kept(before, after, changes, pin)
  }
}

proof fn command_keeps_a_line(before: State, after: State, command: Command, figure: Figure) {
  require is_carried_out(before, after, command) and before.has_line(figure, none)
  require if command is :remove(key) {
    before.is_pinned(figure) and not is_needed_by_a_pin(before, key)
  }

  require if command is :move(_) {
    before.is_pinned(figure) and refusal(before, command) is none
  }

  claim after.has_line(figure, none)

  if command is :move(move) { move_keeps_a_line(before, after, move, figure) }
}

proof fn pins_stay_sound(before: State, after: State, command: Command) {
  require before.has_sound_pins() and refusal(before, command) is none
  require is_carried_out(before, after, command) and updates_pins(before, after, command)
  require pinned_totals_stay_put(before, after, command) and after.pins.count_in(:all) <= max_pins
  claim after.has_sound_pins()

  prove after.has_nested_pins()
  prove every figure: Figure {
    if after.is_pinned(figure) { after.has_line(figure, none) }
  } by {
    command_keeps_a_line(before, after, command, figure)
  }
}
