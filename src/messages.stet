// Writes the messages that list a table, and that tell a watcher what changed in it.
part of summaries

// Two names, and room for the words and the amount around them.
const max_cell_line_size = 2 * names.max_name_size + 50

type Amount = Decimal(2)

// About the most memory that it takes to build a message from this table.
pub fn Summary.message_memory(self) -> Int {
  @sums.size * @view.periods().size * max_cell_line_size
}

// Returns the message that lists every cell. A total comes before its parts.
pub fn Summary.listing(self) -> Text {
  claim if @has_no_empty_cells() { @is_listed_by(result, "TABLE") }

  @listing_as("TABLE")
}

fn Summary.listing_as(self, kind: Str) -> Text {
  claim if @has_no_empty_cells() { @is_listed_by(result, kind) }

  periods = @view.periods()
  var message = "{kind} {@revision} {@sums.size * periods.size}\n"
  spec header = message
  spec var places: [Place] = []
  headings = @sums.keys().sorted()
  for row, heading in headings {
    invariant message == header + @lines_for(places) and places.size == row * periods.size
    invariant every place: Place {
      places.has(place) == (headings[..row].has(place.0) and periods.has(place.1))
    }

    sums = @sums[heading]
    for column, period in periods {
      invariant message == header + @lines_for(places)
        and places.size == row * periods.size + column
      invariant every place: Place {
        places.has(place)
          == ((headings[..row].has(place.0) and periods.has(place.1))
            or (place.0 == heading and periods[..column].has(place.1)))
      }

      message.add(cell_line(heading, period, sums.cell(period)))
      spec places = places + [(heading, period)]
    }
  }

  prove if @has_no_empty_cells() { @lists(Places { list: places }, message, kind) }
  message
}

// Returns the message that lists the cells that differ from these earlier ones, if any do.
fn Summary.news(
  self,
  earlier_sums: Map<Heading, Sums>,
  editor: Str,
  was: ProofOnly<Summary>,
) -> Text? {
  proved require @differs_only_at(was, earlier_sums)
  claim @is_news(result, was, editor)

  periods = @view.periods()
  headings = earlier_sums.keys().sorted()
  var cell_lines = "", count = 0
  spec var places: [Place] = []
  for row, heading in headings {
    invariant cell_lines == @lines_for(places) and count == places.size
    invariant every place: Place {
      places.has(place)
        == (headings[..row].has(place.0) and periods.has(place.1) and @has_changed(was, place))
    }

    (before, after) = (earlier_sums[heading], @sums[heading])
    for column, period in periods {
      invariant cell_lines == @lines_for(places) and count == places.size
      invariant every place: Place {
        places.has(place)
          == (((headings[..row].has(place.0) and periods.has(place.1))
              or (place.0 == heading and periods[..column].has(place.1)))
            and @has_changed(was, place))
      }

      cell = after.cell(period)
      if cell == before.cell(period) { continue }
      cell_lines.add(cell_line(heading, period, cell))
      count += 1
      spec places = places + [(heading, period)]
    }
  }

  message: Text? = if count == 0 {
    none
  } else {
    "CHANGED {@revision} {editor} {count}\n{cell_lines}"
  }

  prove @tells(Places { list: places }, message, was, editor)
  message
}

fn cell_line(heading: Heading, period: Period, content: Cell?) -> Text {
  claim result == cell_text(heading, period, as_exact(content))

  cell = content else return "GONE {heading.0} {heading.1} {period.name}\n"
  amount = Amount.units(cell.cents).text()
  "CELL {heading.0} {heading.1} {period.name} {amount} {cell.holding.name}\n"
}

// ## The terms of the claims

// Where a cell is in its table.
type Place = (Heading, Period)
spec data Places { list: List<Place> }

// Whether the message has a line for each of the table's cells, and for nothing else.
pub spec fn Summary.is_listed_by(self, message: Str, kind: Str) -> Bool {
  any places: Places { @lists(places, message, kind) }
}

spec fn Summary.lists(self, places: Places, message: Str, kind: Str) -> Bool {
  message == "{kind} {@revision} {places.list.size}\n" + @lines_for(places.list)
    and every place: Place {
      places.list.has(place)
        == (@view.shows_period(place.1) and @cell_at(place.0, place.1) is not none)
    }
}

// Whether the message has a line for each cell that isn't as it was, and for nothing else. There's
// no message if there's no such cell.
pub spec fn Summary.is_news(self, message: Text?, was: Summary, editor: Str) -> Bool {
  any places: Places { @tells(places, message, was, editor) }
}

spec fn Summary.tells(self, places: Places, message: Text?, was: Summary, editor: Str) -> Bool {
  (every place: Place {
    places.list.has(place) == (@view.shows_period(place.1) and @has_changed(was, place))
  })
    and match message {
      none => places.list.size == 0
      some(text) => places.list.size > 0
        and text == "CHANGED {@revision} {editor} {places.list.size}\n" + @lines_for(places.list)
    }
}

spec fn Summary.has_changed(self, was: Summary, place: Place) -> Bool {
  @cell_at(place.0, place.1) != was.cell_at(place.0, place.1)
}

spec fn Summary.lines_for(self, places: [Place]) -> [u8] {
  places.flat_map(((heading, period)) => cell_text(heading, period, @cell_at(heading, period)))
}

spec fn cell_text(heading: Heading, period: Period, content: ExactCell?) -> [u8] {
  cell = content else return "GONE {heading.0} {heading.1} {period.name}\n"
  "CELL {heading.0} {heading.1} {period.name} ".bytes
    + fixed_point_text(cell.cents, 2)
    + " {cell.holding.name}\n"
}
