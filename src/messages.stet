// Writes the messages that list a table, and that tell a watcher what changed in it.
part of summaries

// A message keeps its cells and not its text, which repeats two names on each line, and can be many
// times the size of its table.
pub type Message { header: Text, cells: List<ListedCell> }

// `content` is none if the cell has gone.
data ListedCell { heading: SharedHeading, period: Period, is_pinned: Bool, content: Cell? }

const cells_per_piece = 200  // With the longest names, that's about 60 KB.

pub Message is LongReply {
  fn piece_from(self, row: Size) -> Piece {
    // Each piece carries on from the one before, and the last completes the message's text.
    claim @text_before(row) + result.text
      == if result.next_row is some(next) { @text_before(next) } else { @text() }

    cells = @cells[row..].first_items(cells_per_piece)
    var text = if row == 0 { copy @header } else { "" }
    for cell in cells {
      text.add(cell_line(cell.heading.value, cell.period, cell.content, cell.is_pinned))
    }

    end = row + cells.size
    Piece { text, next_row: if end < @cells.size { end } else { none } }
  }
}

// Returns the message that lists every cell. A total comes before its parts.
pub fn Summary.listing(self) -> Message {
  claim if @has_no_empty_cells() { @is_listed_by(result, "TABLE") }

  @listing_as("TABLE")
}

fn Summary.listing_as(self, kind: Str) -> Message {
  claim if @has_no_empty_cells() { @is_listed_by(result, kind) }

  periods = @view.periods()
  var cells = List<ListedCell>()
  spec var places: [Place] = []
  headings = @sums.keys().sorted()
  cells.reserve(headings.size * periods.size)
  for row, heading in headings {
    invariant text_of(cells) == @lines_for(places) and cells.size == places.size
    invariant every place: Place {
      places.has(place) == (headings[..row].has(place.0) and periods.has(place.1))
    }

    sums = @sums[heading]
    for column, period in periods {
      invariant text_of(cells) == @lines_for(places) and cells.size == places.size
      invariant every place: Place {
        places.has(place)
          == ((headings[..row].has(place.0) and periods.has(place.1))
            or (place.0 == heading and periods[..column].has(place.1)))
      }

      is_pinned = has_place(@pinned, heading, period)
      cells.push(ListedCell { heading, period, is_pinned, content: sums.cell(period) })
      spec places = places + [(heading, period)]
    }
  }

  message = Message { header: "{kind} {@revision} {cells.size}\n", cells }
  prove if @has_no_empty_cells() { @lists(Places { list: places }, message, kind) }
  message
}

// Returns the message that lists the cells that differ from these earlier ones, if any do.
fn Summary.news(
  self,
  earlier_sums: Map<SharedHeading, Sums>,
  earlier_pins: Set<Place>,
  editor: Str,
  was: ProofOnly<Summary>,
) -> Message? {
  proved require @differs_only_at(was, earlier_sums) and identical(earlier_pins, was.pinned)
  proved require every place: Place {
    earlier_sums.has(place.0) or @pinned.has(place) == was.pinned.has(place)
  }

  claim @is_news(result, was, editor)

  periods = @view.periods()
  headings = earlier_sums.keys().sorted()
  var cells = List<ListedCell>()
  cells.reserve(headings.size * periods.size)
  spec var places: [Place] = []
  for row, heading in headings {
    invariant text_of(cells) == @lines_for(places) and cells.size == places.size
    invariant every place: Place {
      places.has(place)
        == (headings[..row].has(place.0) and periods.has(place.1) and @has_changed(was, place))
    }

    (before, after) = (earlier_sums[heading], @sums[heading])
    for column, period in periods {
      invariant text_of(cells) == @lines_for(places) and cells.size == places.size
      invariant every place: Place {
        places.has(place)
          == (((headings[..row].has(place.0) and periods.has(place.1))
              or (place.0 == heading and periods[..column].has(place.1)))
            and @has_changed(was, place))
      }

      content = after.cell(period)
      is_pinned = has_place(@pinned, heading, period)
      was_pinned = has_place(earlier_pins, heading, period)
      if content == before.cell(period) and (content is none or is_pinned == was_pinned) {
        continue
      }

      cells.push(ListedCell { heading, period, is_pinned, content })
      spec places = places + [(heading, period)]
    }
  }

  message: Message? = if cells.is_empty() {
    none
  } else {
    Message { header: "CHANGED {@revision} {editor} {cells.size}\n", cells }
  }

  prove @tells(Places { list: places }, message, was, editor)
  message
}

fn cell_line(heading: Heading, period: Period, content: Cell?, is_pinned: Bool) -> Text {
  claim result == cell_text(heading, period, as_exact(content), is_pinned)

  cell = content else return "GONE {heading.0} {heading.1} {period.name}\n"
  amount = Amount.units(cell.cents).text()
  mark = if is_pinned { " pinned" } else { "" }
  "CELL {heading.0} {heading.1} {period.name} {amount} {cell.holding.name}{mark}\n"
}

// ## The terms of the claims

pub spec fn Message.text(self) -> [u8] { @header.bytes + text_of(@cells) }

spec fn Message.text_before(self, row: Int) -> [u8] {
  if row <= 0 { return [] }
  @header.bytes + text_of(@cells[..min(row, @cells.size)])
}

spec fn text_of(cells: [ListedCell]) -> [u8] {
  cells.flat_map(
    cell => cell_text(cell.heading.value, cell.period, as_exact(cell.content), cell.is_pinned)
  )
}

spec data Places { list: List<Place> }

// Whether the message has a line for each of the table's cells, and for nothing else.
pub spec fn Summary.is_listed_by(self, message: Message, kind: Str) -> Bool {
  any places: Places { @lists(places, message, kind) }
}

spec fn Summary.lists(self, places: Places, message: Message, kind: Str) -> Bool {
  message.text() == "{kind} {@revision} {places.list.size}\n" + @lines_for(places.list)
    and every place: Place {
      places.list.has(place)
        == (@view.shows_period(place.1) and @cell_at(place.0.value, place.1) is not none)
    }
}

// Whether the message has a line for each cell that isn't as it was, and for nothing else. There's
// no message if there's no such cell.
pub spec fn Summary.is_news(self, message: Message?, was: Summary, editor: Str) -> Bool {
  any places: Places { @tells(places, message, was, editor) }
}

spec fn Summary.tells(self, places: Places, message: Message?, was: Summary, editor: Str) -> Bool {
  (every place: Place {
    places.list.has(place) == (@view.shows_period(place.1) and @has_changed(was, place))
  })
    and match message {
      none => places.list.size == 0
      some(news) => places.list.size > 0
        and news.text()
          == "CHANGED {@revision} {editor} {places.list.size}\n" + @lines_for(places.list)
    }
}

spec fn Summary.has_changed(self, was: Summary, place: Place) -> Bool {
  @cell_at(place.0.value, place.1) != was.cell_at(place.0.value, place.1)
    or (@cell_at(place.0.value, place.1) is not none
      and @pinned.has(place) != was.pinned.has(place))
}

spec fn Summary.lines_for(self, places: [Place]) -> [u8] {
  places.flat_map(
    place => cell_text(place.0.value, place.1, @cell_at(place.0.value, place.1), @pinned.has(place))
  )
}

spec fn cell_text(heading: Heading, period: Period, content: ExactCell?, is_pinned: Bool) -> [u8] {
  cell = content else return "GONE {heading.0} {heading.1} {period.name}\n"
  "CELL {heading.0} {heading.1} {period.name} ".bytes
    + fixed_point_text(cell.cents, 2)
    + " {cell.holding.name}"
    + if is_pinned { " pinned\n" } else { "\n" }
}
