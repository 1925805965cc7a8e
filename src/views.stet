// How a request names a figure, or a table of figures.
import ./figures
import ./lines { LineKey }
import ./names { Group, Name }
import ./periods { Period }

// One figure, at any level. It stands for all of the details that it covers.
pub data Figure { department: Group, expense: Group, period: Period }

pub spec fn Figure.heading(self) -> Heading { (@department, @expense) }

pub fn Figure.covers(self, key: LineKey) -> Bool {
  claim result == figures.covers(@heading(), key)

  names.is_in(key.0, @department) and names.is_in(key.1, @expense)
}

// This goes by the names, whatever lines there are. A figure is inside itself.
pub fn Figure.is_inside(self, other: Figure) -> Bool {
  claim result == figures.is_inside(self, other)

  @period.is_in(other.period)
    and names.is_in(@department, other.department)
    and names.is_in(@expense, other.expense)
}

// Returns whether the two are neither apart, nor one inside the other.
pub fn Figure.overlaps(self, other: Figure) -> Bool {
  claim result == not figures.can_both_be_pinned(self, other)

  (@period.is_in(other.period) or other.period.is_in(@period))
    and (names.is_in(@department, other.department) or names.is_in(other.department, @department))
    and (names.is_in(@expense, other.expense) or names.is_in(other.expense, @expense))
    and not (@is_inside(other) or other.is_inside(self))
}

// A way to break a figure down, for a table's rows or its columns.
pub type Axis = department | expense | quarter | month

// A summary table, which has the figure's total and its breakdown by each of the axes.
pub data View { figure: Figure, axes: List<Axis> }

// Returns the periods that the table shows, beginning with the whole one.
pub fn View.periods(self) -> List<Period> {
  claim every period: Period { result.has(period) == @shows_period(period) }

  var shown: List<Period> = [@figure.period]
  if @axes.has(:quarter) { shown.append(@figure.period.parts(3)) }
  if @axes.has(:month) { shown.append(@figure.period.parts(1)) }
  shown
}

// A department and an expense in a table. It has a cell for each period that the table shows.
pub type Heading = (Text, Text)

// Returns each heading whose cells include this line.
pub fn View.headings_for(self, key: LineKey) -> List<Heading> {
  claim result.all_distinct(heading => heading)
  claim every heading: Heading {
    result.has(heading) == (@shows(heading) and figures.covers(heading, key))
  }

  if not @figure.covers(key) { return [] }

  var headings = List<Heading>()
  departments = groups_shown(key.0, @figure.department, @axes.has(:department))
  expenses = groups_shown(key.1, @figure.expense, @axes.has(:expense))
  for row, department in departments {
    for column, expense in expenses {
      invariant headings.all_distinct(heading => heading)
      invariant every heading: Heading {
        headings.has(heading)
          == ((departments[..row].has(heading.0) and expenses.has(heading.1))
            or (heading.0 == department and expenses[..column].has(heading.1)))
      }

      headings.push((department, expense))
    }
  }

  headings
}

// Returns whether the table has a cell for this figure, if there are lines there.
pub fn View.has_cell(self, figure: Figure) -> Bool {
  claim result == (@shows(figure.heading()) and @shows_period(figure.period))

  is_part_shown(figure.department, @figure.department, @axes.has(:department))
    and is_part_shown(figure.expense, @figure.expense, @axes.has(:expense))
    and @periods().has(figure.period)
}

fn is_part_shown(name: Str, group: Str, is_broken_down: Bool) -> Bool {
  name == group or (is_broken_down and names.is_one_level_below(name, group))
}

pub proof fn shown_keys_are_in_figure(view: View, key: LineKey) {
  claim every heading: Heading {
    if view.shows(heading) and figures.covers(heading, key) {
      figures.covers(view.figure.heading(), key)
    }
  }
}

fn groups_shown(name: Name, group: Str, is_broken_down: Bool) -> List<Str> {
  proved require figures.is_under(name, group)
  claim result.all_distinct(part => part)
  claim every part: Text {
    result.has(part) == (is_shown(part, group, is_broken_down) and figures.is_under(name, part))
  }

  if is_broken_down and name != group {
    [group, names.one_level_below(group, name)]
  } else {
    [group]
  }
}

// ## The terms of the claims

// Whether the table has cells under this heading, if there are lines there.
pub spec fn View.shows(self, heading: Heading) -> Bool {
  is_shown(heading.0, @figure.department, @axes.has(:department))
    and is_shown(heading.1, @figure.expense, @axes.has(:expense))
}

spec fn is_shown(name: Str, group: Str, is_broken_down: Bool) -> Bool {
  name == group or (is_broken_down and figures.is_member(name, group))
}

pub spec fn View.shows_period(self, period: Period) -> Bool {
  (whole, months) = (@figure.period, period.last - period.first + 1)
  period == whole
    or (whole.first <= period.first
      and period.last <= whole.last
      and ((months == 3 and @axes.has(:quarter)) or (months == 1 and @axes.has(:month))))
}
