// Adds up the details for a summary table.
import decimal
import ./lines { Line, LineKey }
import ./periods { Period }
import ./state { State }
import ./views { Heading, View }

// What the lines under one heading add up to, in each month.
data Sums { line_count: Int = 0, cents: [Int; 12] = [0; 12], held_counts: [Int; 12] = [0; 12] }

// Whether none, some or all of a cell's details are held.
type Holding = free | partly_held | held

data Cell { cents: Int, holding: Holding }

fn Sums.add(edit self, line: Line) {
  @line_count += 1
  for month, detail in line.months {
    @cents[month] += detail.cents
    if detail.is_held { @held_counts[month] += 1 }
  }
}

fn Sums.cell(self, period: Period) -> Cell {
  held_count = @held_counts[period.first..=period.last].sum()
  holding: Holding = if held_count == 0 {
    :free
  } else if held_count < @line_count * period.month_count() {
    :partly_held
  } else {
    :held
  }

  Cell { cents: @cents[period.first..=period.last].sum(), holding }
}

// A table as it stood at one revision.
pub type Summary { view: View, revision: Int, sums: Map<Heading, Sums> = Map() }

pub fn Summary.new(state: State, view: View) -> Summary {
  var summary = Summary { view, revision: state.revision }
  for row in state.lines_near(view.scope) { summary.add(row.key(), row.value()) }

  summary
}

fn Summary.add(edit self, key: LineKey, line: Line) {
  for heading in @view.headings_for(key) { @sums.get_or_insert(heading, Sums {}).add(line) }
}

// Returns the message that lists every cell. A total comes before its parts.
pub fn Summary.listing(self) -> Text {
  periods = @view.periods()
  var message = "TABLE {@revision} {@sums.size * periods.size}\n"
  for heading in @sums.keys().sorted() {
    sums = @sums[heading]
    for period in periods { message.add(cell_line(heading, period, sums.cell(period))) }
  }

  message
}

fn cell_line(heading: Heading, period: Period, cell: Cell) -> Text {
  "CELL {heading.0} {heading.1} {period.name} {decimal.text(cell.cents, 2)} {cell.holding.name}\n"
}
