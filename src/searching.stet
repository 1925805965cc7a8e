// Finds the budget's lines by name.
part of state

// Walks, in order, a range that has all of the figure's lines. It may have others too. The range is
// given by its ends, here and below, because a proof doesn't know what `with_prefix` leaves out.
pub fn State.lines_near(self, figure: Figure) -> store.Iter<LineKey, Line> {
  from self

  if figure.department == names.everything { return @lines.all() }
  @lines.all().from(figure.department).before(names.past_members(figure.department))
}

// Returns the keys of the figure's lines, and the lines themselves.
pub fn State.lines_in(self, figure: Figure) -> (List<LineKey>, List<Line>) {
  // It finds all of them and no others, once each and in order.
  spec rows = rows_under(@lines.entries(), figure.heading())
  claim result.0 == rows.map(row => row.0) and result.1 == rows.map(row => row.1)
  claim is_in_order(result.0)
  claim every at, key in result.0 {
    covers(figure.heading(), key) and @lines.row(key) == result.1[at]
  }

  claim every key: LineKey {
    if covers(figure.heading(), key) and @lines.row(key) is not none { result.0.has(key) }
  }

  var keys = List<LineKey>(), found = List<Line>()
  proof figures.keys_are_in_range(figure.heading())
  for row in @lines_near(figure) {
    invariant keys.size == found.size and is_in_order(keys)
    invariant every at, key in keys {
      covers(figure.heading(), key) and @lines.row(key) == found[at]
    }

    invariant every key: LineKey {
      if covers(figure.heading(), key) and @lines.row(key) is not none {
        keys.has(key) or _rest.rows_left().has(key)
      }
    }

    invariant every key: LineKey {
      if _rest.rows_left().has(key) {
        every done in keys { done < key }
      }
    }

    row_key = row.key()
    if not figure.covers(row_key) { continue }
    keys.push(row_key)
    found.push(row.value())
  }

  spec paired = range_list(0, keys.size).map(at => (keys[at], found[at]))
  proof figures.rows_under_are_in_order(@lines.entries(), figure.heading())
  proof figures.same_rows(paired, rows)
  (keys, found)
}

pub fn State.has_line_in(self, figure: Figure, besides: LineKey? = none) -> Bool {
  claim result == @has_line(figure, besides)

  proof figures.keys_are_in_range(figure.heading())
  for row in @lines_near(figure) {
    invariant every key: LineKey {
      if covers(figure.heading(), key) and @lines.row(key) is not none and besides != key {
        _rest.rows_left().has(key)
      }
    }

    if figure.covers(row.key()) and besides != row.key() { return true }
  }

  false
}

// Returns whether a line here would make some department or expense both a group and a detail.
// That group's total would then be more than the sum of the rows that a table shows under it.
pub fn State.would_nest(self, department: Name, expense: Name) -> Bool {
  claim result == @nests((department, expense))

  @has_department_below(department)
    or @has_expense_below(expense)
    or names.ancestors(department).any(group => @has_department(group))
    or names.ancestors(expense).any(group => @has_expense(group))
}

// Returns whether the new name is above or below a department other than the one that's moving.
pub fn State.would_nest_after(self, move: Move) -> Bool {
  claim result == @nests_after(move)

  names.ancestors(move.target).any(group => group != move.source and @has_department(group))
    or @has_department_below(move.target, besides: move.source)
}

pub fn State.has_department(self, name: Str) -> Bool {
  claim result == any key: LineKey { @lines.row(key) is not none and key.0 == name }

  @lines.count_under(name) > 0
}

fn State.has_expense(self, name: Str) -> Bool {
  claim result == any key: LineKey { @lines.row(key) is not none and key.1 == name }

  @lines.count_by(it => it.expense, name) > 0
}

fn State.has_department_below(self, group: Str, besides: Name? = none) -> Bool {
  claim result == any key: LineKey {
    @lines.row(key) is not none and is_below(key.0, group) and besides != key.0
  }

  proof figures.keys_below_are_a_range(group)
  for row in @lines.all().from("{group}/").before(names.past_members(group)) {
    if besides != row.key().0 { return true }
  }

  false
}

fn State.has_expense_below(self, group: Str) -> Bool {
  claim result == any key: LineKey { @lines.row(key) is not none and is_below(key.1, group) }

  proof figures.keys_below_are_a_range(group)
  @lines.all_by(it => it.expense).from("{group}/").before(names.past_members(group)).first()
    is not none
}

// ## The terms of the claims

pub spec fn State.has_line(self, figure: Figure, besides: LineKey?) -> Bool {
  any key: LineKey {
    @lines.row(key) is not none and covers(figure.heading(), key) and besides != key
  }
}

// Whether some line's department or expense is above or below this key's.
pub spec fn State.nests(self, key: LineKey) -> Bool {
  any other: LineKey {
    @lines.row(other) is not none and (is_nested(key.0, other.0) or is_nested(key.1, other.1))
  }
}

pub spec fn State.nests_after(self, move: Move) -> Bool {
  any other: LineKey {
    @lines.row(other) is not none and other.0 != move.source and is_nested(move.target, other.0)
  }
}

spec fn is_nested(a: Str, b: Str) -> Bool { is_below(a, b) or is_below(b, a) }
