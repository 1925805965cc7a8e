// Lemmas about a table's sums.
part of summaries

// Whether these are the `earlier` sums, with one line in place of another if it counts here.
spec fn Sums.has_replaced_line(self, earlier: Sums, counts: Bool, was: Line?, now: Line?) -> Bool {
  if not counts { return self == earlier }
  every period: Period {
    every measure: Measure {
      @measure(period, measure)
        == earlier.measure(period, measure)
          + measure.of_line(now, period)
          - measure.of_line(was, period)
    }
  }
}

proof fn months_add_up(was: Sums, now: Sums, line: Line, sign: Sign, start: Int, end: Int) {
  require 0 <= start <= end <= 12
  require every n in 0..12 {
    now.cents[n] == was.cents[n] + sign * line.months[n].cents
      and now.held_counts[n] == was.held_counts[n] + (if line.months[n].is_held { sign } else { 0 })
  }

  claim now.cents[start..end].sum()
    == was.cents[start..end].sum() + sign * total(line.months[start..end])
  claim now.held_counts[start..end].sum()
    == was.held_counts[start..end].sum()
      + sign * line.months[start..end].count(detail => detail.is_held)
  decreases end

  if start < end { months_add_up(was, now, line, sign, start, end - 1) }
}

proof fn one_more_row(was: Summary, now: Summary, rows: [Row], key: LineKey, line: Line) {
  require now.view == was.view and was.adds_up(rows)
  require every heading: Heading {
    now.sums_at(heading).has_replaced_line(
      was.sums_at(heading),
      now.view.shows(heading) and covers(heading, key),
      none,
      line,
    )
  }

  claim now.adds_up(
    if covers(now.view.figure.heading(), key) { rows + [(key, line)] } else { rows }
  )

  views.shown_keys_are_in_figure(now.view, key)
}

proof fn other_rows_add_nothing(summary: Summary, rows: [Row]) {
  spec figure = summary.view.figure.heading()

  require summary.adds_up(rows_under(rows, figure))

  claim summary.adds_up(rows)

  prove every heading: Heading {
    every period: Period {
      every measure: Measure {
        if summary.view.shows(heading) {
          tally(rows_under(rows, figure), heading, period, measure)
            == tally(rows, heading, period, measure)
        }
      }
    }
  } by {
    figures.tally_ignores_other_rows(rows, figure, heading, period, measure)
  }
}

// ## Following an edit

// Whether the sums are those of `was`, moved by these changes.
spec fn Summary.has_shifted(self, was: Summary, changes: [LineChange]) -> Bool {
  every heading: Heading {
    every period: Period {
      every measure: Measure {
        @sums_at(heading).measure(period, measure)
          == was.sums_at(heading).measure(period, measure)
            + if @view.shows(heading) { shift(changes, heading, period, measure) } else { 0 }
      }
    }
  }
}

// Whether `earlier_sums` has what `was` had, under each heading where the two may differ.
spec fn Summary.differs_only_at(
  self,
  was: Summary,
  earlier_sums: Map<SharedHeading, Sums>,
) -> Bool {
  every heading: SharedHeading {
    match earlier_sums.get(heading) {
      some(sums) => sums == was.sums_at(heading.value) and @sums.has(heading)
      none => @sums.get(heading) == was.sums.get(heading)
    }
  }
}

spec fn Summary.has_dropped_empty(self, was: Summary, touched: Map<SharedHeading, Sums>) -> Bool {
  every heading: SharedHeading {
    @sums.get(heading)
      == if touched.has(heading) and was.sums_at(heading.value).line_count == 0 {
        none
      } else {
        was.sums.get(heading)
      }
  }
}

proof fn one_more_change(
  first: Summary,
  was: Summary,
  now: Summary,
  changes: [LineChange],
  at: Int,
) {
  require 0 <= at < changes.size and now.view == was.view and was.has_shifted(first, changes[..at])
  require every heading: Heading {
    now.sums_at(heading).has_replaced_line(
      was.sums_at(heading),
      now.view.shows(heading) and covers(heading, changes[at].key),
      changes[at].before,
      changes[at].after,
    )
  }

  claim now.has_shifted(first, changes[..at + 1])
}

proof fn follows_edit(
  was: Summary,
  applied: Summary,
  now: Summary,
  touched: Map<SharedHeading, Sums>,
  changes: [LineChange],
  before: [Row],
  after: [Row],
) {
  require applied.view == was.view and now.view == was.view
  require was.adds_up(before)
    and was.has_no_empty_cells()
    and state.accounts_for(changes, before, after)
  require applied.has_shifted(was, changes)
    and applied.differs_only_at(was, touched)
    and now.has_dropped_empty(applied, touched)
  claim now.adds_up(after) and now.has_no_empty_cells()

  prove applied.adds_up(after)
  prove every heading: Heading { applied.sums_at(heading).line_count >= 0 } by {
    figures.tally_is_of_details(after, heading, :jan, :count)
  }

  prove every heading: Heading {
    every period: Period {
      every measure: Measure {
        if applied.sums_at(heading).line_count == 0 {
          applied.sums_at(heading).measure(period, measure) == 0
        }
      }
    }
  } by {
    figures.tally_is_of_details(after, heading, period, :count)
    figures.tally_is_of_details(after, heading, period, measure)
    prove applied.sums_at(heading).measure(period, :count) == 0
  }
}

// A message depends only on the cells, so it's still true once the empty headings have gone.
proof fn same_news(a: Summary, b: Summary, message: Message?, was: Summary, editor: Str) {
  require a.view == b.view and a.revision == b.revision and a.is_news(message, was, editor)
  require identical(a.pinned, b.pinned)
  require every heading: Heading {
    every period: Period { a.cell_at(heading, period) == b.cell_at(heading, period) }
  }

  claim b.is_news(message, was, editor)

  prove every places: Places {
    if a.tells(places, message, was, editor) { b.tells(places, message, was, editor) }
  } by {
    prove a.lines_for(places.list) == b.lines_for(places.list)
  }
}
