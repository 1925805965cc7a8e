// How a request names a figure, or a table of figures.
import ./figures
import ./lines { LineKey }
import ./names { Group }
import ./periods { Period }

// One figure, at any level. It stands for all of the details that it covers.
pub data Scope { department: Group, expense: Group, period: Period }

pub spec fn Scope.heading(self) -> Heading { (@department, @expense) }

pub fn Scope.covers(self, key: LineKey) -> Bool {
  claim result == figures.covers(@heading(), key)

  names.is_in(key.0, @department) and names.is_in(key.1, @expense)
}

// A way to break a figure down, for a table's rows or its columns.
pub type Axis = department | expense | quarter | month

// A summary table, which has the scope's total and its breakdown by each of the axes.
pub data View { scope: Scope, axes: List<Axis> }

// Returns the periods that the table shows, beginning with the whole one.
pub fn View.periods(self) -> List<Period> {
  var shown: List<Period> = [@scope.period]
  if @axes.has(:quarter) { shown.append(@scope.period.parts(3)) }
  if @axes.has(:month) { shown.append(@scope.period.parts(1)) }
  shown
}

// A department and an expense in a table. It has a cell for each period that the table shows.
pub type Heading = (Text, Text)

// Returns each heading whose cells include this line.
pub fn View.headings_for(self, key: LineKey) -> List<Heading> {
  if not @scope.covers(key) { return [] }

  var headings = List<Heading>()
  expenses = groups_shown(key.1, @scope.expense, @axes.has(:expense))
  for department in groups_shown(key.0, @scope.department, @axes.has(:department)) {
    for expense in expenses { headings.push((department, expense)) }
  }

  headings
}

fn groups_shown(name: Str, group: Str, is_broken_down: Bool) -> List<Str> {
  if is_broken_down and name != group {
    [group, names.one_level_below(group, name)]
  } else {
    [group]
  }
}
