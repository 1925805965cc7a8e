// Compares the budget with a slow, plain one that's written from the spec and README.md. The model
// keeps a flat list of details, adds up each cell afresh, and calls none of the real code.
import ./helpers { send, summary_of }
import ./state { State }

table Department | text: Str {
  any            | "*"
  a              | "a"
  a_x            | "a/x"
  a_y            | "a/y"
  ab             | "ab"
}

table Expense | text: Str {
  any         | "*"
  t           | "t"
  t_air       | "t/air"
  rent        | "rent"
}

table Span | months: Str {
  year     | "jan feb mar apr may jun jul aug sep oct nov dec"
  q1       | "jan feb mar"
  q4       | "oct nov dec"
  jan      | "jan"
  feb      | "feb"
  dec      | "dec"
}

data Place { department: Department, expense: Expense, span: Span }
type Target = Int where 0 <= it <= 1_000_000_000_000

type Step =
  | add(Department, Expense)
  | remove(Department, Expense)
  | set(Place, Target)
  | nudge(Place, i8)  // This sets a total to its current value, or near it.
  | fill(Place, i8)   // This takes the whole budget to its limit, or near it.
  | hold(Place)
  | release(Place)

const largest_budget = 999_999_999_999_999_99

data Figure { department: Text, expense: Text, month: Text, cents: Int = 0, is_held: Bool = false }
type Model { figures: List<Figure> = [], revision: Int = 0 }

fn is_under(name: Str, group: Str) -> Bool { group == "*" or "{name}/".starts_with("{group}/") }
fn is_nested(a: Str, b: Str) -> Bool { a != b and (is_under(a, b) or is_under(b, a)) }
fn money(cents: Int) -> Text { "{cents / 100}.{(cents % 100).zero_pad(2)}" }

fn Place.text(self) -> Text { "{@department.text} {@expense.text} {@span.name}" }

fn Place.has(self, figure: Figure) -> Bool {
  is_under(figure.department, @department.text)
    and is_under(figure.expense, @expense.text)
    and @span.months.contains(figure.month)
}

fn Model.total(self, place: Place) -> Int { @figures.filter(f => place.has(f)).sum(f => f.cents) }

fn Model.room_for(self, place: Place) -> Int {
  largest_budget - @figures.filter(f => not place.has(f)).sum(f => f.cents)
}

// Each of the model's edits fails with the reason that the client should be given.
type Refusal = bad | exists | nested | in_use | missing | too_large | held | below_held

fn Model.add(edit self, department: Str, expense: Str) {
  if department == "*" or expense == "*" { fail Refusal.bad }
  for f in @figures {
    if f.department == department and f.expense == expense { fail Refusal.exists }
    if is_nested(f.department, department) or is_nested(f.expense, expense) { fail Refusal.nested }
  }

  for month in Span.year.months.words() { @figures.push(Figure { department, expense, month }) }
  @figures.sort_by(f => (f.department[..], f.expense[..]))
}

fn Model.remove(edit self, department: Str, expense: Str) {
  if department == "*" or expense == "*" { fail Refusal.bad }
  line = @figures.filter(f => f.department == department and f.expense == expense)
  if line.is_empty() { fail Refusal.missing }
  if line.any(f => f.is_held or f.cents != 0) { fail Refusal.in_use }
  @figures.retain(f => not line.has(f))
}

fn Model.hold(edit self, place: Place, is_held: Bool) {
  if not @figures.any(f => place.has(f)) { fail Refusal.missing }
  for edit f in @figures {
    if place.has(f) { f.is_held = is_held }
  }
}

fn Model.set(edit self, place: Place, target: Int) {
  if target > largest_budget { fail Refusal.bad }
  inside = @figures.filter(f => place.has(f))
  if inside.is_empty() { fail Refusal.missing }
  if target == @total(place) { return }

  free = inside.filter(f => not f.is_held)
  free_total = free.sum(f => f.cents)
  to_share = target - (@total(place) - free_total)
  if free.is_empty() { fail Refusal.held }
  if to_share < 0 { fail Refusal.below_held }
  if target > @room_for(place) { fail Refusal.too_large }

  var shares = List<Share>()
  for at, f in @figures {
    if not place.has(f) or f.is_held { continue }
    exact = i128(to_share) * if free_total == 0 { 1 } else { f.cents }
    shares.push(Share { at, figure: f, exact })
  }

  cent = i128(if free_total == 0 { Int(free.size) } else { free_total })
  var owed = Map<Text, i128>(), exact_so_far = i128(0), given = 0
  for department in shares.chunks_by(share => share.figure.department) {
    exact_so_far += department.sum(share => share.exact)
    cents = Int((2 * exact_so_far + cent) / (2 * cent)) - given
    given += cents

    lines = department.chunks_by(share => share.figure.expense)
    expenses = lines.map(line => (line[0].figure.expense, line.sum(share => share.exact)))
    for n, line_cents in hand_out(cents, expenses, cent, edit owed) {
      months = lines[n].map(share => (share.figure.month, share.exact))
      for m, month_cents in hand_out(line_cents, months, cent, edit owed) {
        @figures[lines[n][m].at].cents = month_cents
      }
    }
  }
}

// A free detail's exact share, in units of which `cent` make a cent.
data Share { at: Int, figure: Figure, exact: i128 }

// Rounds the named shares down, and gives the odd cents one at a time to the name that's owed most.
fn hand_out(
  cents: Int,
  shares: [(Text, i128)],
  cent: i128,
  edit owed: Map<Text, i128>,
) -> List<Int> {
  var given = shares.map(((_, exact)) => Int(exact / cent))
  for (name, exact) in shares { owed.get_or_insert(name, 0) += exact % cent }
  while given.sum() < cents {
    short = List.filled_by(shares.size, at => at).filter(at => given[at] * cent < shares[at].1)
    next = short.min_by(at => (-owed[shares[at].0], at)) else panic("some share is still short")
    given[next] += 1
    owed.get_or_insert(shares[next].0, 0) -= cent
  }

  given
}

// Returns the request for a step, and the reply that it should get.
fn Model.take_step(edit self, step: Step) -> (Text, Text) {
  before = @figures
  (request, refusal) = match step {
    :add(d, e) => ("ADD {d.text} {e.text}", refusal_of(() => @add(d.text, e.text)))
    :remove(d, e) => ("REMOVE {d.text} {e.text}", refusal_of(() => @remove(d.text, e.text)))
    :set(place, target) => @try_set(place, target)
    :nudge(place, cents) => @try_set(place, max(@total(place) + cents, 0))
    :fill(place, cents) => @try_set(place, max(@room_for(place) + cents, 0))
    :hold(place) => ("HOLD {place.text()}", refusal_of(() => @hold(place, true)))
    :release(place) => ("RELEASE {place.text()}", refusal_of(() => @hold(place, false)))
  }

  if refusal is some(reason) { return (request, "ERR {reason.name}") }
  if @figures == before { return (request, "OK {@revision} unchanged") }
  @revision += 1
  (request, "OK {@revision}")
}

fn Model.try_set(edit self, place: Place, target: Int) -> (Text, Refusal?) {
  ("SET {place.text()} {money(target)}", refusal_of(() => @set(place, target)))
}

fn refusal_of(make_edit: fn() fails Refusal) -> Refusal? {
  make_edit() catch reason { return reason }
  none
}

// Returns the line that a table should have for this cell, if it has any details.
fn Model.cell(self, place: Place) -> Text? {
  inside = @figures.filter(f => place.has(f))
  if inside.is_empty() { return none }
  held = inside.count(f => f.is_held)
  holding = if held == 0 { "free" } else if held == inside.size { "held" } else { "partly_held" }
  "CELL {place.text()} {money(@total(place))} {holding}"
}

// What a client knows of a table, by each cell's department, expense and period.
fn read_cells(edit cells: Map<Text, Text>, message: Str) {
  [header, ..] = message.lines() else panic("a message has a header")
  expect header.words().last() == "{message.lines().size - 1}"
  for line in message.lines()[1..] {
    place = line.words().list()[1..4].join(" ")
    expect cells.get(place) != line  // Only changed cells are sent.
    if line.starts_with("GONE") {
      expect cells.swap_remove(place) is not none
    } else {
      cells[place] = line
    }
  }
}

fn cells_now(state: State, view: Str) -> Map<Text, Text> {
  var cells = Map<Text, Text>()
  read_cells(edit cells, summary_of(state, view).listing())
  cells
}

fn expect_same_cells(state: State, model: Model, view: Str) {
  cells = cells_now(state, view)
  for department in Department.all {
    for expense in Expense.all {
      for span in Span.all {
        place = Place { department, expense, span }
        if cells.get(place.text()) is some(line) { expect model.cell(place) == line }
      }
    }
  }
}

table Axes    | text: Str {
  total       | ""
  departments | "department"
  grid        | "department expense"
  monthly     | "expense month"
  calendar    | "quarter month"
}

const opening: List<Step> = [
  :add(:a_x, :t_air),
  :add(:a_y, :rent),
  :add(:ab, :rent),
  :add(:ab, :t_air),
  :set(Place { department: :any, expense: :any, span: :year }, 100_003),
]

test "the budget and a watched table agree with the model" (
  starts_empty: Bool,
  steps: List<Step>,
  watched: Place,
  axes: Axes,
) {
  view = "{watched.text()} {axes.text}"
  var state = State.new(), model = Model {}
  var summary = summary_of(state, view), heard = Map<Text, Text>()
  for step in if starts_empty { steps } else { opening + steps } {
    (request, reply) = model.take_step(step)
    expect send(edit state, request) == reply
    expect state.revision == model.revision

    details =
      state.lines.all().values().flat_map(line => line.months.map(d => (Int(d.cents), d.is_held)))
    expect details == model.figures.map(f => (f.cents, f.is_held))

    if summary.revision < state.revision and summary.advance(state) is some(message) {
      read_cells(edit heard, message)
    }

    expect heard == cells_now(state, view)
    expect heard.get(watched.text()) == model.cell(watched)
  }

  expect_same_cells(state, model, view)
}
