// Lemmas about a table's sums.
part of summaries

// Whether these are the `earlier` sums, with one line in place of another if it counts here.
spec fn Sums.has_moved(self, earlier: Sums, counts: Bool, was: Line?, now: Line?) -> Bool {
  if not counts { return self == earlier }
  every period: Period {
    every measure: Measure {
      @measure(period, measure)
        == earlier.measure(period, measure)
          + measure.of_line(now, period)
          - measure.of_line(was, period)
    }
  }
}

proof fn months_add_up(was: Sums, now: Sums, line: Line, sign: Sign, start: Int, end: Int) {
  require 0 <= start <= end <= 12
  require every n in 0..12 {
    now.cents[n] == was.cents[n] + sign * line.months[n].cents
      and now.held_counts[n] == was.held_counts[n] + (if line.months[n].is_held { sign } else { 0 })
  }

  claim now.cents[start..end].sum()
    == was.cents[start..end].sum() + sign * total(line.months[start..end])
  claim now.held_counts[start..end].sum()
    == was.held_counts[start..end].sum()
      + sign * line.months[start..end].count(detail => detail.is_held)
  decreases end

  if start < end { months_add_up(was, now, line, sign, start, end - 1) }
}

proof fn one_more_row(was: Summary, now: Summary, rows: [Row], key: LineKey, line: Line) {
  require now.view == was.view and was.adds_up(rows)
  require every heading: Heading {
    now.sums_at(heading)
      .has_moved(was.sums_at(heading), now.view.shows(heading) and covers(heading, key), none, line)
  }

  claim now.adds_up(if covers(now.view.scope.heading(), key) { rows + [(key, line)] } else { rows })

  views.shown_keys_are_in_scope(now.view, key)
}

proof fn other_rows_add_nothing(summary: Summary, rows: [Row]) {
  spec figure = summary.view.scope.heading()

  require summary.adds_up(rows_under(rows, figure))

  claim summary.adds_up(rows)

  prove every heading: Heading {
    every period: Period {
      every measure: Measure {
        if summary.view.shows(heading) {
          tally(rows_under(rows, figure), heading, period, measure)
            == tally(rows, heading, period, measure)
        }
      }
    }
  } by {
    figures.tally_ignores_other_rows(rows, figure, heading, period, measure)
  }
}
