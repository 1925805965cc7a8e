// Compares the budget with a slow, plain one that's written from the spec and README.md. The model
// keeps a flat list of details, adds up each cell afresh, and calls none of the real code.
import random
import ./helpers { advance, listing_of, send, summary_of }
import ./state { State }
import ./summaries { Summary }

table Department | text: Str {
  any            | "*"
  a              | "a"
  a_hq           | "a-hq"
  a_x            | "a/x"
  a_x_p          | "a/x/p"
  a_y            | "a/y"
  ab             | "ab"
}

table Expense | text: Str {
  any         | "*"
  t           | "t"
  t_air       | "t/air"
  t_rail      | "t/rail"
  rent        | "rent"
}

table Span | months: Str {
  year     | "jan feb mar apr may jun jul aug sep oct nov dec"
  q1       | "jan feb mar"
  q2       | "apr may jun"
  q3       | "jul aug sep"
  q4       | "oct nov dec"
  jan      | "jan"
  feb      | "feb"
  mar      | "mar"
  apr      | "apr"
  may      | "may"
  jun      | "jun"
  jul      | "jul"
  aug      | "aug"
  sep      | "sep"
  oct      | "oct"
  nov      | "nov"
  dec      | "dec"
}

type Axis = department | expense | quarter | month
type Axes = List<Axis> where it.size <= 2

data Figure { department: Department, expense: Expense, span: Span }
type Target = Int where 0 <= it <= 1_000_000_000_000

type Step =
  | add(Department, Expense)
  | remove(Department, Expense)
  | move(Department, Department)
  | set(Figure, Target)
  | nudge(Figure, i8)  // This sets a total to its current value, or near it.
  | fill(Figure, i8)   // This takes the whole budget to its limit, or near it.
  | hold(Figure)
  | release(Figure)
  | scale(Figure, u8)  // This sets a total to a percentage of its current value.
  | pin(Figure, u8?)   // Its amount, if it has one, is such a percentage too.
  | unpin(Figure)
  | unpin_one(u8)  // This picks one of the pins that there are.

const everything = Figure { department: :any, expense: :any, span: :year }
const largest_budget = 999_999_999_999_999_99

data Detail { department: Text, expense: Text, month: Text, cents: Int = 0, is_held: Bool = false }
type Model { details: List<Detail> = [], pins: Map<Figure, Int> = Map(), revision: Int = 0 }

fn is_under(name: Str, group: Str) -> Bool { group == "*" or "{name}/".starts_with("{group}/") }
fn is_nested(a: Str, b: Str) -> Bool { a != b and (is_under(a, b) or is_under(b, a)) }
fn money(cents: Int) -> Text { "{cents / 100}.{(cents % 100).zero_pad(2)}" }

fn Figure.text(self) -> Text { "{@department.text} {@expense.text} {@span.name}" }

fn Detail.is_in(self, department: Str, expense: Str, span: Span) -> Bool {
  is_under(@department, department) and is_under(@expense, expense) and span.months.contains(@month)
}

fn Figure.has(self, detail: Detail) -> Bool { detail.is_in(@department.text, @expense.text, @span) }

// Returns whether each of its three words is the same as the other's, or under it.
fn Figure.words_under(self, other: Figure) -> [Bool; 3] {
  [
    is_under(@department.text, other.department.text),
    is_under(@expense.text, other.expense.text),
    other.span.months.contains(@span.months),
  ]
}

fn Figure.is_inside(self, other: Figure) -> Bool { not @words_under(other).has(false) }

fn Figure.is_apart(self, other: Figure) -> Bool {
  [0, 1, 2].any(word => not @words_under(other)[word] and not other.words_under(self)[word])
}

fn Model.total(self, figure: Figure) -> Int {
  @details.filter(d => figure.has(d)).sum(d => d.cents)
}

fn Model.room_for(self, figure: Figure) -> Int {
  largest_budget - @details.filter(d => not figure.has(d)).sum(d => d.cents)
}

// Each of the model's edits fails with the reason that the client should be given.
type Refusal =
  | bad
  | exists
  | nested
  | in_use
  | missing
  | too_large
  | held
  | below_held
  | overlaps
  | pinned

fn Model.add(edit self, department: Str, expense: Str) {
  if department == "*" or expense == "*" { fail Refusal.bad }
  for d in @details {
    if d.department == department and d.expense == expense { fail Refusal.exists }
    if is_nested(d.department, department) or is_nested(d.expense, expense) { fail Refusal.nested }
  }

  for month in Span.year.months.words() { @details.push(Detail { department, expense, month }) }
  @details.sort_by(d => (d.department[..], d.expense[..]))
}

fn Model.remove(edit self, department: Str, expense: Str) {
  if department == "*" or expense == "*" { fail Refusal.bad }
  line = @details.filter(d => d.department == department and d.expense == expense)
  if line.is_empty() { fail Refusal.missing }
  if line.any(d => d.is_held or d.cents != 0) { fail Refusal.in_use }
  @details.retain(d => not line.has(d))
  if @pins.keys().any(pin => not @details.any(d => pin.has(d))) { fail Refusal.in_use }
}

fn Model.move(edit self, from_name: Str, to_name: Str) {
  if from_name == "*" or to_name == "*" { fail Refusal.bad }
  if not @details.any(d => d.department == from_name) { fail Refusal.missing }
  if to_name == from_name { return }
  if @details.any(d => d.department == to_name) { fail Refusal.exists }
  if @details.any(d => d.department != from_name and is_nested(d.department, to_name)) {
    fail Refusal.nested
  }

  for edit d in @details {
    if d.department == from_name { d.department = to_name }
  }

  @details.sort_by(d => (d.department[..], d.expense[..]))
  if @pins.any((pin, cents) => @total(pin) != cents) { fail Refusal.pinned }
  if @pins.keys().any(pin => not @details.any(d => pin.has(d))) { fail Refusal.in_use }
}

fn Model.hold(edit self, figure: Figure, is_held: Bool) {
  if not @details.any(d => figure.has(d)) { fail Refusal.missing }
  for edit d in @details {
    if figure.has(d) { d.is_held = is_held }
  }
}

fn Model.set(edit self, figure: Figure, target: Int) {
  if target > largest_budget { fail Refusal.bad }
  inside = @details.filter(d => figure.has(d))
  if inside.is_empty() { fail Refusal.missing }
  if target == @total(figure) { return }

  if inside.all(d => d.is_held) { fail Refusal.held }
  if target < inside.filter(d => d.is_held).sum(d => d.cents) { fail Refusal.below_held }

  passed = @pins.keys().filter(pin => not figure.is_inside(pin))
  enclosing = @pins.keys().filter(pin => figure.is_inside(pin))
  @spread(figure, target, passed)
  for pin in enclosing {
    if enclosing.all(other => pin.is_inside(other)) { @spread(pin, @pins[pin], passed + [figure]) }
  }

  if @details.sum(d => d.cents) > largest_budget { fail Refusal.too_large }
}

fn Model.pin(edit self, figure: Figure, amount: Int?) {
  if amount is some(cents) and cents > largest_budget { fail Refusal.bad }
  @unpin(figure)
  for pin, _ in @pins {
    if not (pin.is_apart(figure) or pin.is_inside(figure) or figure.is_inside(pin)) {
      fail Refusal.overlaps
    }
  }

  if amount is some(target) { @set(figure, target) }
  @pins[figure] = @total(figure)
}

fn Model.unpin(edit self, figure: Figure) {
  if not @details.any(d => figure.has(d)) { fail Refusal.missing }
  @pins.swap_remove(figure)
}

fn Detail.can_move(self, figure: Figure, passed: [Figure]) -> Bool {
  figure.has(self) and not @is_held and not passed.any(other => other.has(self))
}

fn Model.spread(edit self, figure: Figure, target: Int, passed: [Figure]) {
  free = @details.filter(d => d.can_move(figure, passed))
  free_total = free.sum(d => d.cents)
  to_share = target - (@total(figure) - free_total)
  if to_share < 0 or (free.is_empty() and to_share > 0) { fail Refusal.pinned }

  var shares = List<Share>()
  for at, d in @details {
    if not d.can_move(figure, passed) { continue }
    exact = i128(to_share) * if free_total == 0 { 1 } else { d.cents }
    shares.push(Share { at, detail: d, exact })
  }

  cent = i128(if free_total == 0 { Int(free.size) } else { free_total })
  var owed = Map<Text, i128>(), exact_so_far = i128(0), given = 0
  for department in shares.chunks_by(share => share.detail.department) {
    exact_so_far += department.sum(share => share.exact)
    cents = Int((2 * exact_so_far + cent) / (2 * cent)) - given
    given += cents

    lines = department.chunks_by(share => share.detail.expense)
    expenses = lines.map(line => (line[0].detail.expense, line.sum(share => share.exact)))
    for n, line_cents in hand_out(cents, expenses, cent, edit owed) {
      months = lines[n].map(share => (share.detail.month, share.exact))
      for m, month_cents in hand_out(line_cents, months, cent, edit owed) {
        @details[lines[n][m].at].cents = month_cents
      }
    }
  }
}

// A free detail's exact share, in units of which `cent` make a cent.
data Share { at: Int, detail: Detail, exact: i128 }

// Rounds the named shares down, and gives the odd cents one at a time to the name that's owed most.
fn hand_out(
  cents: Int,
  shares: [(Text, i128)],
  cent: i128,
  edit owed: Map<Text, i128>,
) -> List<Int> {
  var given = shares.map(((_, exact)) => Int(exact / cent))
  for (name, exact) in shares { owed.get_or_insert(name, 0) += exact % cent }
  while given.sum() < cents {
    short = List.filled_by(shares.size, at => at).filter(at => given[at] * cent < shares[at].1)
    next = short.min_by(at => (-owed[shares[at].0], at)) else panic("some share is still short")
    given[next] += 1
    owed.get_or_insert(shares[next].0, 0) -= cent
  }

  given
}

// Returns the request for a step, and the reply that it should get.
fn Model.take_step(edit self, step: Step) -> (Text, Text) {
  before = self
  (request, refusal) = match step {
    :add(d, e) => ("ADD {d.text} {e.text}", refusal_of(() => @add(d.text, e.text)))
    :remove(d, e) => ("REMOVE {d.text} {e.text}", refusal_of(() => @remove(d.text, e.text)))
    :move(d, to) => ("MOVE {d.text} {to.text}", refusal_of(() => @move(d.text, to.text)))
    :set(figure, target) => @try_set(figure, target)
    :nudge(figure, cents) => @try_set(figure, max(@total(figure) + cents, 0))
    :fill(figure, cents) => @try_set(figure, max(@room_for(figure) + cents, 0))
    :hold(figure) => ("HOLD {figure.text()}", refusal_of(() => @hold(figure, true)))
    :release(figure) => ("RELEASE {figure.text()}", refusal_of(() => @hold(figure, false)))
    :scale(figure, percent) => @try_set(figure, @percent_of(figure, percent))
    :pin(figure, percent) => @try_pin(figure, percent.map(given => @percent_of(figure, given)))
    :unpin(figure) => @try_unpin(figure)
    :unpin_one(n) =>
      @try_unpin(if @pins.is_empty() { everything } else { @pins.keys()[n % @pins.size] })
  }

  if refusal is some(reason) {
    self = before
    return (request, "ERR {reason.name}")
  }

  if self == before { return (request, "OK {@revision} unchanged") }
  @revision += 1
  (request, "OK {@revision}")
}

fn Model.try_set(edit self, figure: Figure, target: Int) -> (Text, Refusal?) {
  ("SET {figure.text()} {money(target)}", refusal_of(() => @set(figure, target)))
}

fn Model.try_pin(edit self, figure: Figure, amount: Int?) -> (Text, Refusal?) {
  last_word = amount.map(cents => money(cents)) else ""
  ("PIN {figure.text()} {last_word}", refusal_of(() => @pin(figure, amount)))
}

fn Model.try_unpin(edit self, figure: Figure) -> (Text, Refusal?) {
  ("UNPIN {figure.text()}", refusal_of(() => @unpin(figure)))
}

fn Model.percent_of(self, figure: Figure, percent: u8) -> Int {
  Int(i128(@total(figure)) * percent / 100)
}

// Each amount is added up afresh, so a pinned total that had moved wouldn't match.
fn Model.pin_listing(self) -> Text {
  listed = @pins.keys().map(pin => "\nPIN {pin.text()} {money(@total(pin))}")
  "PINS {@revision} {listed.size}{listed.sorted().join("")}"
}

fn refusal_of(make_edit: fn() fails Refusal) -> Refusal? {
  make_edit() catch reason { return reason }
  none
}

// ## Tables

// A cell's department, expense and period, and then what it shows.
type Cell = (Text, Text)

// Returns all of a table's cells, in the order that they're listed.
fn Model.cells(self, figure: Figure, axes: [Axis]) -> List<Cell> {
  departments =
    parts_of(figure.department.text, @details.map(d => d.department), axes.has(:department))
  expenses = parts_of(figure.expense.text, @details.map(d => d.expense), axes.has(:expense))

  pinned = @pins.keys().map(pin => pin.text())
  var cells = List<Cell>()
  for department in departments {
    for expense in expenses {
      for span in spans_shown(figure.span, axes) {
        inside = @details.filter(d => d.is_in(department, expense, span))
        if inside.is_empty() { continue }
        held = inside.count(d => d.is_held)
        holding = if held == 0 {
          "free"
        } else if held == inside.size {
          "held"
        } else {
          "partly_held"
        }

        amount = money(inside.sum(d => d.cents))
        words = "{department} {expense} {span.name}"
        mark = if pinned.has(words) { " pinned" } else { "" }
        cells.push((words, "{amount} {holding}{mark}"))
      }
    }
  }

  cells
}

// Returns the group, and then its members if it's broken down.
fn parts_of(group: Str, names: [Text], is_broken_down: Bool) -> List<Text> {
  depth = if group == "*" { 0 } else { group.split('/').count() }
  var parts = Set<Text>.of([group])
  for name in names {
    if is_broken_down and is_under(name, group) {
      parts.add(name.split('/').list().first_items(depth + 1).join("/"))
    }
  }

  parts.keys().sorted()
}

fn spans_shown(whole: Span, axes: [Axis]) -> List<Span> {
  Span.all.filter(span => {
    axis: Axis = if span.name.starts_with("q") { :quarter } else { :month }
    span == whole or (whole.months.contains(span.months) and axes.has(axis))
  })
}

fn cell_lines(cells: [Cell]) -> Text { cells.map(((at, shown)) => "CELL {at} {shown}\n").join("") }

// Returns the lines that take a client's table from `before` to `after`, in the table's order.
fn changed_lines(before: [Cell], after: [Cell]) -> List<Text> {
  changed = after.filter(cell => not before.has(cell)).map(((at, shown)) => "CELL {at} {shown}\n")
  gone = before.filter(was => after.all(now => now.0 != was.0)).map(was => "GONE {was.0}\n")
  (changed + gone).sorted_by(line => line.words().list()[1..3].join(" "))
}

// ## The tests

const opening: List<Step> = [
  :add(:a_hq, :t_rail),
  :add(:a_x_p, :t_air),
  :add(:a_y, :rent),
  :add(:ab, :rent),
  :add(:ab, :t_air),
  :set(everything, 100_003),
]

fn view_text(figure: Figure, axes: [Axis]) -> Text {
  "{figure.text()} {axes.map(axis => axis.name).join(" ")}"
}

fn expect_same_table(summary: Summary, model: Model, figure: Figure, axes: [Axis]) {
  cells = model.cells(figure, axes)
  expect listing_of(summary) == "TABLE {model.revision} {cells.size}\n{cell_lines(cells)}"
}

// Each step comes with whether the watcher is slow to hear of it.
test "the budget and a watched table agree with the model" (
  starts_empty: Bool,
  steps: List<(Step, Bool)>,
  watched: Figure,
  axes: Axes,
) {
  all_steps = if starts_empty { steps } else { opening.map(step => (step, false)) + steps }
  compare_with_model(all_steps, watched, axes)
}

// Generated steps seldom put one pin inside another, so these are drawn from fewer periods.
test "they agree where pins are crowded together" {
  set_time_limit(120s)
  var rng = random.new(each(0..60)), steps = copy opening
  for _ in 0..80 {
    figure = Figure {
      department: Department.all[rng.below(Department.all.size)],
      expense: [Expense.any, :any, :t, :t_air, :rent][rng.below(5)],
      span: [Span.year, :year, :q1, :jan, :apr][rng.below(5)],
    }

    percent = u8(rng.below(150))
    steps.push(match rng.below(16) {
      0..=2 => :pin(figure, none)
      3..=4 => :pin(figure, percent)
      5 => :unpin_one(percent)
      6 => if percent < 50 { :hold(figure) } else { :release(figure) }
      7 => :add(figure.department, figure.expense)
      8 => :remove(figure.department, figure.expense)
      9 => :set(figure, 0)
      10 => if percent < 20 { :fill(figure, 0) } else { :nudge(figure, 1) }
      else => :scale(figure, percent)
    })
  }

  axes: [Axis; 2] = [:department, Axis.all[rng.below(4)]]
  compare_with_model(steps.map(step => (step, rng.below(2) == 0)), everything, axes)
}

// Few pins are kept at a time, and many totals are zero, so that some moves get past them.
test "they agree where departments move among pins" {
  set_time_limit(120s)
  var rng = random.new(each(0..60)), steps = copy opening
  for _ in 0..80 {
    figure = Figure {
      department: Department.all[rng.below(Department.all.size)],
      expense: [Expense.any, :any, :t, :t_air, :rent][rng.below(5)],
      span: [Span.year, :q1, :jan][rng.below(3)],
    }

    steps.push(match rng.below(16) {
      0..=2 => :pin(figure, none)
      3 => :unpin_one(u8(rng.below(256)))
      4 => if rng.below(2) == 0 { :hold(figure) } else { :release(figure) }
      5 => :add(figure.department, figure.expense)
      6..=7 => :set(figure, 0)
      8 => :nudge(figure, 1)
      else => :move(figure.department, Department.all[rng.below(Department.all.size)])
    })
  }

  watched = Figure { ..everything, department: [Department.any, :a, :a_x][rng.below(3)] }
  axes: [Axis; 2] = [:department, Axis.all[rng.below(4)]]
  compare_with_model(steps.map(step => (step, rng.below(2) == 0)), watched, axes)
}

fn compare_with_model(all_steps: [(Step, Bool)], watched: Figure, axes: [Axis]) {
  var state = State.new(), model = Model {}
  var summary = summary_of(state, view_text(watched, axes)), unheard = List<Text>()
  for at, (step, is_slow) in all_steps {
    before = model.cells(watched, axes)
    (request, reply) = model.take_step(step)
    expect send(edit state, request, editor: "editor{at}") == reply
    expect state.revision == model.revision
    expect send(edit state, "PINS") == model.pin_listing()

    details = state.lines.all().to_list().flat_map(((key, line)) => {
      line.months.map(d => ("{key.0} {key.1}", Int(d.cents), d.is_held))
    })

    expect details == model.details.map(d => ("{d.department} {d.expense}", d.cents, d.is_held))
    expect_same_table(summary_of(state, view_text(watched, axes)), model, watched, axes)

    changed = changed_lines(before, model.cells(watched, axes))
    if not changed.is_empty() {
      unheard.push("CHANGED {model.revision} editor{at} {changed.size}\n{changed.join("")}")
    }

    if is_slow and at + 1 < all_steps.size { continue }
    var heard = List<Text>()
    while summary.revision < state.revision {
      if advance(edit summary, state) is some(message) { heard.push(message) }
    }

    expect heard == replace(edit unheard, [])
    expect_same_table(summary, model, watched, axes)
  }
}

test "every kind of table has all of its parts, and no others" {
  var state = State.new(), model = Model {}
  for step in opening + [:hold(Figure { department: :a, expense: :any, span: :feb })] {
    (request, reply) = model.take_step(step)
    expect send(edit state, request) == reply
  }

  figure = Figure {
    department: each(Department.all),
    expense: each(Expense.all),
    span: each(Span.year, :q1, :q3, :feb),
  }

  for rows in Axis.all {
    for columns in Axis.all {
      axes = [rows, columns]
      expect_same_table(summary_of(state, view_text(figure, axes)), model, figure, axes)
    }
  }
}
