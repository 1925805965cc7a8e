// Adds up the details for a summary table, and follows it from one edit to the next.
part messages, proofs/summaries

import ./figures { Measure, Row, covers, is_in_order, rows_under, tally, total }
import ./lines { Amount, Detail, Line, LineKey }
import ./long_replies { LongReply, Piece }
import ./names
import ./periods { Period }
import ./rejection { Rejection }
import ./state { Edit, LineChange, MarkChange, State, shift }
import ./views { Heading, Figure, View }

// What the lines under one heading add up to, in each month.
data Sums { line_count: Int = 0, cents: [Int; 12] = [0; 12], held_counts: [i32; 12] = [0; 12] }

// Whether none, some or all of a cell's details are held.
type Holding = free | partly_held | held

data Cell { cents: Int, holding: Holding }

type Sign = i32 where it == 1 or it == -1

// With a sign of -1, this takes the line out again.
fn Sums.add(edit self, line: Line, sign: Sign) {
  claim @line_count == old @line_count + sign
  claim every period: Period {
    every measure: Measure {
      @measure(period, measure)
        == (old self).measure(period, measure) + sign * measure.of_line(line, period)
    }
  }

  spec was = self
  @line_count += sign
  for month, detail in line.months {
    @cents[month] += sign * detail.cents
    if detail.is_held { @held_counts[month] += sign }
  }

  prove every period: Period {
    every measure: Measure {
      @measure(period, measure)
        == was.measure(period, measure) + sign * measure.of_line(line, period)
    }
  } by {
    months_add_up(was, self, line, sign, period.first, period.last + 1)
  }
}

// There's no cell where there's no line.
fn Sums.cell(self, period: Period) -> Cell? {
  claim as_exact(result) == @exact_cell(period)

  if @line_count == 0 { return none }

  held_count = @held_counts[period.first..=period.last].sum()
  holding: Holding = if held_count == 0 {
    :free
  } else if held_count < @line_count * period.month_count() {
    :partly_held
  } else {
    :held
  }

  Cell { cents: @cents[period.first..=period.last].sum(), holding }
}

// Names take most of a table's memory, so its sums, pins and messages share one copy of each.
type SharedHeading = Frozen<Heading>

// Where a cell is in its table.
type Place = (SharedHeading, Period)

// A table as it stood at one revision.
pub type Summary {
  view: View,
  pub readonly revision: Int,
  sums: Map<SharedHeading, Sums> = Map(),
  pinned: Set<Place> = Set(),
}

// Gives up as soon as the table passes `max_bytes`, so one that's too large is never built.
pub fn Summary.new(state: State, take view: View, max_bytes: Size) -> Summary fails Rejection {
  claim if succeeds { result.view == old view and result.is_table_of(state) }
  claim if succeeds { result.memory() <= max_bytes } else { fails :busy }

  max_headings = max_bytes / heading_memory(view)
  var summary = Summary { view, revision: state.revision }
  spec shown = summary.view
  spec figure = shown.figure.heading()
  spec var done: [Row] = []
  proof figures.keys_are_in_range(figure)
  for row in state.lines_near(summary.view.figure) {
    invariant summary.sums.size <= max_headings
    invariant summary.adds_up(done) and summary.has_no_empty_cells()
    invariant is_in_order(done.map(each => each.0))
    invariant every each in done { covers(figure, each.0) and state.lines.row(each.0) == each.1 }
    invariant every key: LineKey {
      if covers(figure, key) and state.lines.row(key) is some(line) {
        done.has((key, line)) or _rest.rows_left().has(key)
      }
    }

    invariant every key: LineKey {
      if _rest.rows_left().has(key) {
        every each in done { each.0 < key }
      }
    }

    (key, line) = (row.key(), row.value())
    spec earlier = summary
    summary.add(key, line)
    if summary.sums.size > max_headings { fail Rejection.busy }
    proof one_more_row(earlier, summary, done, key, line)
    spec done = if covers(figure, key) { done + [(key, line)] } else { done }
  }

  summary.sums.shrink_to_fit()
  summary.pinned = summary.pinned_places(state)
  proof figures.rows_under_are_in_order(state.lines.entries(), figure)
  proof figures.same_rows(done, rows_under(state.lines.entries(), figure))
  proof other_rows_add_nothing(summary, state.lines.entries())
  summary
}

fn Summary.pinned_places(self, state: State) -> Set<Place> {
  claim are_pins_shown(result, state, @view)

  Set.of(state.pinned_figures().filter(pin => @view.has_cell(pin)).map(pin => @place_of(pin)))
}

fn Summary.place_of(self, figure: Figure) -> Place {
  claim result == (Frozen.of(figure.heading()), figure.period)

  heading: SharedHeading = Frozen.of((figure.department, figure.expense))
  position = @sums.position(heading) else return (heading, figure.period)
  (@sums.key_at(position), figure.period)
}

// Most tables have no pins, and so needn't hash two names for each cell.
fn has_place(places: Set<Place>, heading: SharedHeading, period: Period) -> Bool {
  not places.is_empty() and places.has((heading, period))
}

// These allow for long names, and for the spare room in a Map or a List.
const bytes_per_heading = 900
const bytes_per_cell = 60

// About how much memory the table takes, along with the largest message that it can send. It allows
// for a pin on any cell, so only more cells need more room.
pub fn Summary.memory(self) -> Size { @sums.size * heading_memory(@view) }

fn heading_memory(view: View) -> Size { bytes_per_heading + view.periods().size * bytes_per_cell }

// Counts a line under each of its headings.
fn Summary.add(edit self, key: LineKey, line: Line) {
  claim @view == old @view and @revision == old @revision and identical(@pinned, old @pinned)
  claim if (old self).has_no_empty_cells() { @has_no_empty_cells() }
  claim every heading: Heading {
    @sums_at(heading).has_replaced_line(
      (old self).sums_at(heading),
      @view.shows(heading) and covers(heading, key),
      none,
      line,
    )
  }

  headings = @view.headings_for(key)
  for at, heading in headings {
    invariant @view == old @view and @revision == old @revision
    invariant if (old self).has_no_empty_cells() { @has_no_empty_cells() }
    invariant every each: Heading {
      @sums_at(each)
        .has_replaced_line((old self).sums_at(each), headings[..at].has(each), none, line)
    }

    @sums.get_or_insert(Frozen.of(heading), Sums {}).add(line, 1)
  }
}

// Moves on by one edit, and returns the message that tells a watcher of it, if any cell changed.
// If the state has forgotten that edit, it skips ahead to the present and lists every cell.
// It fails if the table outgrows `max_bytes`, and the table is then of no use.
pub fn Summary.advance(edit self, state: State, max_bytes: Size) -> Message? fails Rejection {
  require @revision < state.revision
  claim if succeeds { @memory() <= max_bytes } else { fails :busy }

  // A table that was right before an edit is right after it, and so is one that has skipped ahead.
  claim @view == old @view
  claim fails
    or if state.recent_edits.row(old @revision + 1) is some(next) {
      every before: State {
        every after: State {
          if (old self).is_table_of(before) and next.leads(before, after) { @is_table_of(after) }
        }
      }
    } else {
      @is_table_of(state)
    }

  // The message has just the cells that the edit changed, and names its editor.
  claim fails
    or if state.recent_edits.row(old @revision + 1) is some(next) {
      @is_news(result, old self, next.editor)
    } else {
      result is some(message) and @is_listed_by(message, "RESET")
    }

  next = state.recent_edits.get(@revision + 1) else {
    @sums = Map()  // There's room for only one of the two tables.
    self = Summary(state, copy @view, max_bytes)
    return @listing_as("RESET")
  }

  spec was = self
  max_headings = max_bytes / heading_memory(@view)
  var earlier_sums = @apply(next, max_headings), earlier_pins: Set<Place>? = none
  if next.mark is some(change) {
    earlier_pins = @pinned
    @apply_mark(change, edit earlier_sums, proof_only(was))
  }

  message = @news(earlier_sums, earlier_pins else @pinned, next.editor, proof_only(was))
  spec applied = self
  @drop_empty(earlier_sums)
  if @sums.size > max_headings { fail Rejection.busy }
  proof same_news(applied, self, message, was, next.editor)
  prove every before: State {
    every after: State {
      if was.is_table_of(before) and next.leads(before, after) { @is_table_of(after) }
    }
  } by {
    follows_edit(
      was,
      applied,
      self,
      earlier_sums,
      next.changes,
      before.lines.entries(),
      after.lines.entries(),
    )
  }

  message
}

// Returns what the sums were before, for each heading that the edit touches. It gives up once the
// new headings alone are too many, since any of the old ones may be about to go.
fn Summary.apply(edit self, next: Edit, max_headings: Size) -> Map<SharedHeading, Sums> {
  claim @view == old @view and identical(@pinned, old @pinned)
  claim if succeeds { @revision == old @revision + 1 } else { fails :busy }
  claim if succeeds {
    @has_shifted(old self, next.changes) and @differs_only_at(old self, result)
  }

  old_count = @sums.size
  var earlier_sums = Map<SharedHeading, Sums>()
  for at, change in next.changes {
    invariant @view == old @view and @revision == old @revision
    invariant @has_shifted(old self, next.changes[..at])
      and @differs_only_at(old self, earlier_sums)

    spec earlier = self
    headings = @view.headings_for(change.key)
    for done, heading in headings {
      invariant @view == old @view and @revision == old @revision
      invariant @differs_only_at(old self, earlier_sums)
      invariant every each: Heading {
        @sums_at(each).has_replaced_line(
          earlier.sums_at(each),
          headings[..done].has(each),
          change.before,
          change.after,
        )
      }

      position = @sums.position_or_insert(Frozen.of(heading), Sums {})
      _ = earlier_sums.get_or_insert(@sums.key_at(position), @sums.value_at(position))
      edit sums = @sums.value_at(position)
      if change.before is some(line) { sums.add(line, -1) }
      if change.after is some(line) { sums.add(line, 1) }
    }

    if @sums.size - old_count > max_headings { fail Rejection.busy }
    proof one_more_change(old self, earlier, self, next.changes, at)
  }

  @revision += 1
  earlier_sums
}

// Marks or unmarks the pin's cell, and counts its heading as one that the edit touches.
fn Summary.apply_mark(
  edit self,
  change: MarkChange,
  edit earlier_sums: Map<SharedHeading, Sums>,
  was: ProofOnly<Summary>,
) {
  proved require @differs_only_at(was, earlier_sums)
  claim @view == old @view and @revision == old @revision and @differs_only_at(was, earlier_sums)
  claim every heading: Heading { @sums_at(heading) == (old self).sums_at(heading) }
  claim every place: Place {
    @pinned.has(place)
      == if place == (Frozen.of(change.figure.heading()), change.figure.period)
          and @view.shows(place.0.value)
          and @view.shows_period(place.1) {
            change.is_pinned
          } else {
            (old @pinned).has(place)
          }
  }

  claim every place: Place {
    earlier_sums.has(place.0) or @pinned.has(place) == (old @pinned).has(place)
  }

  if not @view.has_cell(change.figure) { return }

  place = @place_of(change.figure)
  if change.is_pinned { @pinned.add(place) } else { @pinned.swap_remove(place) }
  if not earlier_sums.has(place.0) {
    earlier_sums[place.0] = @sums.get_or_insert(place.0, Sums {})
  }
}

// Forgets each of the touched headings whose last line has gone.
fn Summary.drop_empty(edit self, touched: Map<SharedHeading, Sums>) {
  claim @view == old @view and @revision == old @revision and @has_dropped_empty(old self, touched)
  claim identical(@pinned, old @pinned)

  for heading, _ in touched {
    invariant every each: SharedHeading {
      is_dropped =
        touched.has(each) and not _rest.has(each) and (old self).sums_at(each.value).line_count == 0
      @sums.get(each) == if is_dropped { none } else { (old @sums).get(each) }
    }

    if @sums[heading].line_count == 0 { @sums.swap_remove(heading) }
  }

  // A move can take most of a table away at once, and `memory` counts only what's left.
  if @sums.size < touched.size { @sums.shrink_to_fit() }
}

// ## The terms of the claims

// Whether this is its view's table of that budget. `cell_is_right` says what that means.
pub spec fn Summary.is_table_of(self, state: State) -> Bool {
  @revision == state.revision
    and @adds_up(state.lines.entries())
    and @has_no_empty_cells()
    and are_pins_shown(@pinned, state, @view)
}

// Whether these are just the view's places whose three words are a pin's.
spec fn are_pins_shown(places: Set<Place>, state: State, view: View) -> Bool {
  every place: Place {
    places.has(place)
      == (view.shows(place.0.value) and view.shows_period(place.1) and any figure: Figure {
        state.is_pinned(figure) and place == (Frozen.of(figure.heading()), figure.period)
      })
  }
}

// A table has a cell for each figure that it shows and that has details. The cell is their sum, and
// says whether none, some or all of them are held.
pub proof fn cell_is_right(summary: Summary, state: State, heading: Heading, period: Period) {
  spec details = state.details_of(heading, period)
  spec found = summary.cell_at(heading, period)

  require summary.is_table_of(state)

  claim (found is not none) == (summary.view.shows(heading) and details.size > 0)
  claim if found is some(cell) {
    cell.cents == total(details)
      and (cell.holding == :free) == details.all(detail => not detail.is_held)
      and (cell.holding == :held) == details.all(detail => detail.is_held)
  }

  figures.tally_is_of_details(state.lines.entries(), heading, period, :cents)
  figures.tally_is_of_details(state.lines.entries(), heading, period, :held_count)
  figures.tally_is_of_details(state.lines.entries(), heading, period, :count)
  prove every measure: Measure {
    summary.sums_at(heading).measure(period, measure)
      == if summary.view.shows(heading) { measure.of_details(details) } else { 0 }
  }
}

// A cell is marked `pinned` exactly if its three words are a pin's.
pub proof fn mark_is_right(summary: Summary, state: State, figure: Figure) {
  require summary.is_table_of(state)
  require summary.view.shows(figure.heading()) and summary.view.shows_period(figure.period)
  claim summary.pinned.has((Frozen.of(figure.heading()), figure.period)) == state.is_pinned(figure)
}

// A Cell whose amount can't overflow.
spec data ExactCell { cents: Int, holding: Holding }

spec fn Summary.cell_at(self, heading: Heading, period: Period) -> ExactCell? {
  @sums_at(heading).exact_cell(period)
}

spec fn Sums.exact_cell(self, period: Period) -> ExactCell? {
  if @line_count == 0 { return none }
  held = @measure(period, :held_count)
  holding: Holding = if held == 0 {
    :free
  } else if held < @measure(period, :count) {
    :partly_held
  } else {
    :held
  }

  ExactCell { cents: @measure(period, :cents), holding }
}

spec fn as_exact(content: Cell?) -> ExactCell? {
  cell = content else return none
  ExactCell { cents: cell.cents, holding: cell.holding }
}

spec fn Summary.adds_up(self, rows: [Row]) -> Bool {
  every heading: Heading {
    every period: Period {
      every measure: Measure {
        @sums_at(heading).measure(period, measure)
          == if @view.shows(heading) { tally(rows, heading, period, measure) } else { 0 }
      }
    }
  }
}

spec fn Summary.has_no_empty_cells(self) -> Bool {
  every heading: Heading {
    if @sums.get(Frozen.of(heading)) is some(sums) { sums.line_count > 0 }
  }
}

spec fn Summary.sums_at(self, heading: Heading) -> Sums {
  @sums.get(Frozen.of(heading)) else Sums {}
}

spec fn Sums.measure(self, period: Period, measure: Measure) -> Int {
  match measure {
    :cents => @cents[period.first..=period.last].sum()
    :held_count => @held_counts[period.first..=period.last].sum()
    :count => @line_count * (period.last - period.first + 1)
  }
}
