// Draws budgets, and compares their totals after a SET with the exact shares. Unlike the model,
// these tests know nothing of the rule for who gets an odd cent.
import random
import ./helpers { send, send_all }
import ./lines { Detail, Line }
import ./periods { Period }
import ./state { LineChange, State }
import ./names

// These nest to several depths, and some sort between a group's name and its members.
const departments: List<Text> = [
  "a-hq", "a/x-1", "a/x/p", "a/x/q/m", "a/x/q/n", "a/x0", "a/y", "ab/x", "ab/y", "b",
]

const groups: List<Text> = ["*", "a", "a/x", "a/x/q", "ab"]
const expenses: List<Text> = ["rent", "t/air", "t/rail"]

data DrawnLine { department: u8, expense: u8, months: [(u8, Bool); 12] }
type Amounts = zero | equal | small | huge

fn budget_of(drawn: [DrawnLine], amounts: Amounts) -> State {
  var state = State.new()
  for each_line in drawn {
    key = (
      names.Name(departments[each_line.department % departments.size]),
      names.Name(expenses[each_line.expense % expenses.size]),
    )
    var line = Line {}
    for month, (size, is_held) in each_line.months {
      cents = match amounts {
        :zero => 0
        :equal => 100
        :small => Int(size)
        :huge => Int(size) * 999_999_999_989
      }

      line.months[month] = Detail { cents, is_held }
    }

    state.apply("ann", [LineChange { key, before: state.lines.get(key), after: line }])
  }

  state
}

fn is_under(name: Str, group: Str) -> Bool { group == "*" or "{name}/".starts_with("{group}/") }
fn money(cents: Int) -> Text { "{cents / 100}.{(cents % 100).zero_pad(2)}" }

// What a figure's details come to.
data Sums { held: Int = 0, free: Int = 0, free_count: Int = 0 }

fn Sums.add(edit self, line: Line, period: Period) {
  for detail in line.months[period.first..=period.last] {
    if detail.is_held {
      @held += detail.cents
    } else {
      @free += detail.cents
      @free_count += 1
    }
  }
}

fn sums_of(state: State, department: Str, expense: Str, period: Period) -> Sums {
  var sums = Sums {}
  for (key, line) in state.lines.all().to_list() {
    if is_under(key.0, department) and is_under(key.1, expense) { sums.add(line, period) }
  }

  sums
}

// Expects what was `part` of the `whole` to be less than a cent from its share of `to_share` now.
fn expect_fair(now: Sums, part: Sums, whole: Sums, to_share: Int) {
  (weight, all) = if whole.free == 0 {
    (part.free_count, whole.free_count)
  } else {
    (part.free, whole.free)
  }

  expect now.held == part.held
  expect (i128(now.free) - 1) * all < i128(to_share) * weight < (i128(now.free) + 1) * all
}

test "no group, department, line or detail gains or loses a whole cent by rounding" (
  drawn: List<DrawnLine>,
  amounts: Amounts,
  period: Period,
  to_share: u32,
) {
  before = budget_of(drawn, amounts)
  for (department, expense) in [("*", "*"), ("*", "t"), ("a", "*"), ("a/x", "t/air")] {
    whole = sums_of(before, department, expense, period)
    if whole.free_count == 0 { continue }

    var after = budget_of(drawn, amounts)
    send_all(edit after, [
      "SET {department} {expense} {period.name} {money(whole.held + to_share)}",
    ])
    for name in (departments + groups).filter(name => is_under(name, department)) {
      was = sums_of(before, name, expense, period)
      now = sums_of(after, name, expense, period)
      expect_fair(now, was, whole, to_share)
    }

    for (key, line) in before.lines.all().to_list() {
      if not is_under(key.0, department) or not is_under(key.1, expense) { continue }
      new_line = after.lines.get(key) else panic("a SET removes no line")
      for part in period.parts(1) + [period] {
        var was = Sums {}, now = Sums {}
        was.add(line, part)
        now.add(new_line, part)
        expect_fair(now, was, whole, to_share)
      }
    }
  }
}

type DepartmentCount = Int where 1 <= it <= 40
type ExpenseCount = Int where 1 <= it <= 8

test "over equal departments, the odd cents don't pile up in a month or an expense" (
  department_count: DepartmentCount,
  expense_count: ExpenseCount,
  target: u32,
) {
  var state = State.new()
  for department in 0..department_count {
    for expense in 0..expense_count { send_all(edit state, ["ADD d{department} e{expense}"]) }
  }

  send_all(edit state, ["SET * * year {money(target)}"])
  for month in Period.year.parts(1) {
    expect (sums_of(state, "*", "*", month).free * 12 - target).abs() < 12
  }

  for expense in 0..expense_count {
    cents = sums_of(state, "*", "e{expense}", :year).free
    expect (cents * expense_count - target).abs() < expense_count
  }
}

test "over uneven amounts, each month and expense stays within a few cents of its share" (
  seed: u64,
  departments_are_alike: Bool,
  target: u32,
) {
  var state = State.new(), rng = random.new(seed), changes = List<LineChange>()
  for department in 0..50 {
    if departments_are_alike { rng = random.new(seed) }
    for expense in expenses {
      var line = Line {}
      for edit detail in line.months { detail.cents = 1 + rng.below(100_000) }
      key = (names.Name("d{department}"), names.Name(expense))
      changes.push(LineChange { key, before: none, after: line })
    }
  }

  state.apply("ann", changes)
  totals = Period.year.parts(1).map(month => (copy "*", month))
    + expenses.map(expense => (copy expense, Period.year))
  before = totals.map(((expense, period)) => sums_of(state, "*", expense, period).free)
  whole = sums_of(state, "*", "*", :year).free

  send_all(edit state, ["SET * * year {money(target)}"])
  for at, (expense, period) in totals {
    now = sums_of(state, "*", expense, period).free
    expect (now * whole - before[at] * target).abs() <= 3 * whole
  }
}
