// The stored budget, and the rules that every change to it has to follow.
part history, searching, proofs/state

import server/saved_state
import server/store
import ./figures { Measure, Row, covers, is_below, is_in_order, rows_under, tally }
import ./lines { Cents, Detail, Line, LineKey, Move }
import ./names { Name }
import ./periods { Period }
import ./pins { PinChange, Pins }
import ./rejection { Rejection }
import ./views { Heading, Figure }

pub const max_lines = 50_000

data LineIndexes { expense: store.Index<Text> }

LineIndexes is store.Indexes<LineKey, Line> {
  fn add_keys(edit self, key: LineKey, _line: Line) { @expense.add(key.1) }
}

// What an edit does to one line. `before` is none if it adds the line, and `after` if it removes
// it.
pub data LineChange { key: LineKey, before: Line?, after: Line? }

pub type State {
  // The number of edits that have changed the budget.
  pub readonly revision: Int = 0,
  // What all of the lines add up to. It's kept only to bound them, and no table is made from it.
  pub readonly total: Cents = 0,
  pub readonly lines: store.Table<LineKey, Line, store.InMemory, LineIndexes> = store.Table(),
  pub readonly pins: Pins = store.Table(),
  // The latest edits, by revision. Only watchers read them, and no watcher outlasts a restart.
  pub readonly recent_edits: store.Table<Int, Frozen<Edit>, store.Unsaved> = store.Table(),
}

pub State is store.Tables

pub const database = saved_state.Database<State>.new()

pub fn State.new() -> State { State {} }

pub State is saved_state.Stored {
  // This runs after every change, and nothing is saved if a rule is broken.
  fn rules(before: State, after: State, edit tx: saved_state.Tx) {
    growth = after.lines.total_change(before.lines, line => line.total())
    kept_total =
      tx.keeps_rule("the total is the sum of the details", growth == after.total - before.total)
    proved require kept_total

    holds_are_kept = after.lines.all_changes(before.lines, (key, was, now) => {
      keeps_holds(was, now) or (now is none and has_arrived(before, after, key.1, was))
    })

    kept_holds = tx.keeps_rule("a held figure stays put", holds_are_kept)
    proved require kept_holds

    // These are only proved, since testing them would mean reading every line.
    if not tx.skips_proof {
      proved require if before.is_valid() { after.is_valid() }
      proved require if before.has_sound_pins() { after.has_sound_pins() }
      proved require identical(after, before) or after.has_recorded_edit_of(before)
    }
  }
}

fn keeps_holds(before: Line?, after: Line?) -> Bool {
  was = before else return true
  every month, detail in was.months {
    not detail.is_held or (after is some(now) and now.months[month].cents == detail.cents)
  }
}

// Returns whether a department has gained this very line, as it does in a move.
fn has_arrived(before: State, after: State, expense: Name, line: Line?) -> Bool {
  claim if line is not none { result == after.has_gained(before, expense, line) }

  after.lines
    .all_with_key(it => it.expense, expense)
    .keys()
    .any(key => not before.lines.has(key) and after.lines.get(key) == line)
}

// Makes one edit. This is the only way to change the budget, so watchers can't miss one.
pub fn State.apply(edit self, editor: Str, take changes: List<LineChange>, pin: PinChange? = none)
    fails Rejection {
  proved require @can_take(changes)
  spec new_total = old @total + growth_of(old changes)
  claim if 0 <= new_total <= lines.max_cents { succeeds } else { fails :too_large }
  claim if fails { identical(self, old self) }
  claim if succeeds { @has_recorded_edit_of(old self) and @last_edit_is_by(editor) }
  claim if succeeds {
    @follows(old self, old changes) and @revision == old @revision + 1
  }

  claim if succeeds {
    @total == new_total
      and @lines.sum_change(old @lines, line => line.total()) == growth_of(old changes)
  }

  claim if succeeds {
    @lines.count_in(:all) == (old @lines).count_in(:all) + lines_added(old changes)
  }

  claim if succeeds {
    accounts_for(old changes, (old @lines).entries(), @lines.entries())
  }

  claim if succeeds { @has_pins_of(old self, pin) }
  claim if succeeds and pin is none { identical(@pins, old @pins) }
  claim if succeeds and pin is some(change) {
    @pins.count_in(:all)
      <= (old @pins).count_in(:all) + if (old self).is_pinned(change.figure) { 0 } else { 1 }
  }

  growth = changes.sum(change => (change.after?.total() else 0) - (change.before?.total() else 0))
  @total = Cents.of(@total + growth) else fail Rejection.too_large
  for at, change in changes {
    invariant every later in at..changes.size {
      @lines.row(changes[later].key) == changes[later].before
    }

    invariant @lines.sum_change(old @lines, line => line.total()) == growth_of(changes[..at])
    invariant @lines.count_in(:all) == (old @lines).count_in(:all) + lines_added(changes[..at])

    spec earlier = @lines.entries()
    @make(change)
    proof one_more_change(changes, at, (old @lines).entries(), earlier, @lines.entries())
  }

  mark = @mark_change(pin)
  if pin is some(change) { @change_pin(change) }
  @revision += 1
  @remember(editor, changes, mark)
}

fn State.make(edit self, change: LineChange) {
  proved require change.before == @lines.row(change.key)
  claim identical(self, State { ..old self, lines: @lines })
  claim @lines.row(change.key) == change.after and @lines.differs_only_at(old @lines, change.key)
  claim every heading: Heading {
    every period: Period {
      every measure: Measure {
        tally(@lines.entries(), heading, period, measure)
          == tally((old @lines).entries(), heading, period, measure)
            + change.shift(heading, period, measure)
      }
    }
  }

  if change.after is some(line) { @lines.put(change.key, line) } else { @lines.remove(change.key) }
}

fn State.change_pin(edit self, change: PinChange) {
  claim identical(self, State { ..old self, pins: @pins }) and @has_pins_of(old self, change)
  claim @pins.count_in(:all)
    <= (old @pins).count_in(:all) + if (old self).is_pinned(change.figure) { 0 } else { 1 }

  proof pins.each_figure_has_one_key(change.figure)
  key = pins.key_of(change.figure)
  if change.cents is some(cents) { @pins.put(key, cents) } else { @pins.remove(key) }
}

pub fn State.pinned_amount(self, figure: Figure) -> Cents? { @pins.get(pins.key_of(figure)) }

pub fn State.pin_listing(self) -> pins.Listing {
  pins.Listing { revision: @revision, pins: copy @pins }
}

pub fn State.pinned_figures(self) -> List<Figure> {
  claim result == @pin_list()

  @pins.all().keys().map(key => pins.figure_of(key))
}

// ## The terms of the claims

// The details that a figure stands for.
pub spec fn State.details_of(self, heading: Heading, period: Period) -> [Detail] {
  figures.details_under(@lines.entries(), heading, period)
}

// What's true of every budget that the commands can build. Nothing tests it of saved data.
pub spec fn State.is_valid(self) -> Bool {
  @total == @lines.sum(line => line.total())
    and @lines.count_in(:all) <= max_lines
    and @is_unnested()
}

// That's true of this too. Each pin has a line, and its amount is what its details add up to.
pub spec fn State.has_sound_pins(self) -> Bool {
  @pins.count_in(:all) <= pins.max_pins and @has_nested_pins() and every figure: Figure {
    if @pin_on(figure) is some(cents) {
      @has_line(figure, none)
        and cents == figures.total(@details_of(figure.heading(), figure.period))
    }
  }
}

pub proof fn new_state_is_valid() {
  claim State.new().is_valid() and State.new().has_sound_pins()
}

pub spec fn State.pin_on(self, figure: Figure) -> Cents? { @pins.row(pins.key_of(figure)) }

pub spec fn State.is_pinned(self, figure: Figure) -> Bool { @pin_on(figure) is not none }

pub spec fn State.pin_list(self) -> [Figure] {
  opaque

  claim every figure: Figure { result.has(figure) == @is_pinned(figure) } by {
    pins.each_figure_has_one_key(figure)
  }

  @pins.entries().map(row => pins.figure_at(row.0))
}

pub spec fn State.has_nested_pins(self) -> Bool {
  every a: Figure {
    every b: Figure {
      if @is_pinned(a) and @is_pinned(b) { figures.can_both_be_pinned(a, b) }
    }
  }
}

// Whether the pins are those of `before`, with this change and no other.
pub spec fn State.has_pins_of(self, before: State, pin: PinChange?) -> Bool {
  every figure: Figure {
    @pin_on(figure)
      == if pin is some(change) and change.figure == figure {
        change.cents
      } else {
        before.pin_on(figure)
      }
  }
}

// Whether no department or expense that has lines is also a group.
pub spec fn State.is_unnested(self) -> Bool {
  every key: LineKey { @lines.row(key) is none or not @nests(key) }
}

// Whether each change is to a line of its own, and alters that line as it is now.
pub spec fn State.can_take(self, changes: [LineChange]) -> Bool {
  changes.all_distinct(change => change.key) and every change in changes {
    change.before == @lines.row(change.key) and change.after != change.before
  }
}

// Whether the lines are those of `before`, with these changes and no others.
pub spec fn State.follows(self, before: State, changes: [LineChange]) -> Bool {
  (every change in changes { @lines.row(change.key) == change.after }) and every key: LineKey {
    @lines.row(key) == before.lines.row(key) or changes.any(change => change.key == key)
  }
}

// Whether each line of `before` is here as it was, or has gone to another department.
pub spec fn State.has_every_line_of(self, before: State) -> Bool {
  every key: LineKey {
    if before.lines.row(key) is some(line) {
      @lines.row(key) == line or (@lines.row(key) is none and @has_gained(before, key.1, line))
    }
  }
}

pub spec fn State.has_gained(self, before: State, expense: Str, line: Line?) -> Bool {
  any key: LineKey {
    key.1 == expense and before.lines.row(key) is none and @lines.row(key) == line
  }
}

pub spec fn growth_of(changes: [LineChange]) -> Int {
  changes.sum(change => (change.after?.total() else 0) - (change.before?.total() else 0))
}

pub spec fn lines_added(changes: [LineChange]) -> Int {
  changes.count(change => change.before is none) - changes.count(change => change.after is none)
}
