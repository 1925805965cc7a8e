// Adds up the details for a summary table.
import decimal
import ./lines { Line }
import ./names
import ./periods { Period }
import ./state { Edit, State }
import ./views { Heading, View }

// Two names, and room for the words and the amount around them.
const max_cell_line_size = 2 * names.max_name_size + 50

// What the lines under one heading add up to, in each month.
data Sums { line_count: Int = 0, cents: [Int; 12] = [0; 12], held_counts: [Int; 12] = [0; 12] }

// Whether none, some or all of a cell's details are held.
type Holding = free | partly_held | held

data Cell { cents: Int, holding: Holding }

type Sign = Int where it == 1 or it == -1

// With a sign of -1, this takes the line out again.
fn Sums.add(edit self, line: Line, sign: Sign) {
  @line_count += sign
  for month, detail in line.months {
    @cents[month] += sign * detail.cents
    if detail.is_held { @held_counts[month] += sign }
  }
}

// There's no cell where there's no line.
fn Sums.cell(self, period: Period) -> Cell? {
  if @line_count == 0 { return none }

  held_count = @held_counts[period.first..=period.last].sum()
  holding: Holding = if held_count == 0 {
    :free
  } else if held_count < @line_count * period.month_count() {
    :partly_held
  } else {
    :held
  }

  Cell { cents: @cents[period.first..=period.last].sum(), holding }
}

// A table as it stood at one revision.
pub type Summary { view: View, pub readonly revision: Int, sums: Map<Heading, Sums> = Map() }

pub fn Summary.new(state: State, take view: View) -> Summary {
  var summary = Summary { view, revision: state.revision }
  for row in state.lines_near(summary.view.scope) {
    line = row.value()
    for heading in summary.view.headings_for(row.key()) {
      summary.sums.get_or_insert(heading, Sums {}).add(line, 1)
    }
  }

  summary
}

// About the most memory that it takes to build a message from this table.
pub fn Summary.message_memory(self) -> Int {
  @sums.size * @view.periods().size * max_cell_line_size
}

// Returns the message that lists every cell. A total comes before its parts.
pub fn Summary.listing(self) -> Text { @listing_as("TABLE") }

fn Summary.listing_as(self, kind: Str) -> Text {
  periods = @view.periods()
  var message = "{kind} {@revision} {@sums.size * periods.size}\n"
  for heading in @sums.keys().sorted() {
    sums = @sums[heading]
    for period in periods { message.add(cell_line(heading, period, sums.cell(period))) }
  }

  message
}

// Moves on by one edit, and returns the message that tells a watcher of it, if any cell changed.
// If the state has forgotten that edit, it skips ahead to the present and lists every cell.
pub fn Summary.advance(edit self, state: State) -> Text? {
  require @revision < state.revision

  next = state.recent_edits.get(@revision + 1) else {
    self = Summary(state, @view)
    return @listing_as("RESET")
  }

  earlier_sums = @apply(next)
  periods = @view.periods()
  var cell_lines = "", count = 0
  for heading in earlier_sums.keys().sorted() {
    (before, after) = (earlier_sums[heading], @sums[heading])
    for period in periods {
      cell = after.cell(period)
      if cell == before.cell(period) { continue }
      cell_lines.add(cell_line(heading, period, cell))
      count += 1
    }

    if after.line_count == 0 { @sums.swap_remove(heading) }
  }

  if count == 0 { none } else { "CHANGED {@revision} {next.editor} {count}\n{cell_lines}" }
}

// Returns what the sums were before, for each heading that the edit touches.
fn Summary.apply(edit self, next: Edit) -> Map<Heading, Sums> {
  var earlier_sums = Map<Heading, Sums>()
  for change in next.changes {
    for heading in @view.headings_for(change.key) {
      edit sums = @sums.get_or_insert(heading, Sums {})
      if not earlier_sums.has(heading) { earlier_sums[heading] = sums }
      if change.before is some(line) { sums.add(line, -1) }
      if change.after is some(line) { sums.add(line, 1) }
    }
  }

  @revision += 1
  earlier_sums
}

fn cell_line(heading: Heading, period: Period, content: Cell?) -> Text {
  cell = content else return "GONE {heading.0} {heading.1} {period.name}\n"
  "CELL {heading.0} {heading.1} {period.name} {decimal.text(cell.cents, 2)} {cell.holding.name}\n"
}
