import ./helpers { advance, state_after, summary_of }

const rent: LineKey = ("uk", "rent")

// Returns whether the rules allow this edit to a budget that has only the UK's rent, held in
// January. The commands never break a rule, so these tests do it on purpose.
fn is_allowed(make_edit: fn(edit State)) -> Bool {
  before = state_after(["ADD uk rent", "SET uk rent year 12", "HOLD uk rent jan"])
  var after = copy before, tx = saved_state.fake_tx("", Moment.epoch())
  make_edit(edit after)
  saved_state.run_rules(before, after, edit tx)
  tx.broken_rule is none
}

fn add_cent(edit state: State, month: Int) {
  expect state.lines.update(rent, line => { line.months[month].cents += 1 })
}

test "a detail can't change without the total" {
  expect not is_allowed(state => add_cent(edit state, 1))
  expect is_allowed(state => {
    add_cent(edit state, 1)
    state.total += 1
  })
}

test "a held detail can't be changed or removed" {
  expect not is_allowed(state => {
    add_cent(edit state, 0)
    state.total += 1
  })

  expect not is_allowed(state => {
    state.lines.remove(rent)
    state.total = 0
  })
}

test "a held line may leave only if it arrives elsewhere, as it was and with the same expense" {
  expect is_allowed(state => move_rent(edit state, ("gb", "rent"), _ => {}))
  expect not is_allowed(state => move_rent(edit state, ("gb", "pay"), _ => {}))
  expect not is_allowed(state => {
    move_rent(edit state, ("gb", "rent"), line => { line.months[0].is_held = false })
  })

  expect not is_allowed(state => {
    move_rent(edit state, ("gb", "rent"), line => {
      line.months[0].cents += 1
      line.months[1].cents -= 1
    })
  })
}

fn move_rent(edit state: State, key: LineKey, alter: fn(edit Line)) {
  var line = state.lines.get(rent) else panic("the budget has the rent")
  alter(edit line)
  state.lines.remove(rent)
  state.lines.put(key, line)
}

test "the oldest edits are forgotten, and a watcher who needed them gets the whole table" {
  var state = state_after(["ADD de rent", "ADD uk rent"])
  var behind = summary_of(state, "* * year")
  _ = helpers.send(edit state, "SET * * year 24")
  var in_time = summary_of(state, "* * year")
  _ = helpers.send(edit state, "SET * * year 48")
  expect state.recent_edits.all().keys() == [1, 2, 3, 4]

  // Each ADD made one change, and each SET two. An edit goes whole, even for one of its changes.
  state.forget_first_changes(3)
  expect state.recent_edits.all().keys() == [4]

  expect advance(edit in_time, state) == "CHANGED 4 ann 1\nCELL * * year 48.00 free\n"
  expect advance(edit behind, state) == "RESET 4 1\nCELL * * year 48.00 free\n"
  expect behind.revision == 4
}

test "a watcher is told of each edit while it's up to 200,000 changed lines behind, and no further" {
  set_time_limit(120s)
  var state = State.new()
  for n in 0..100 { helpers.send_all(edit state, ["ADD d{n} rent"]) }
  var in_time = summary_of(state, "* * jan"), behind = summary_of(state, "* * jan")
  for _ in 0..1_000 {
    helpers.send_all(edit state, ["HOLD * * year", "RELEASE * * year"])
  }

  expect advance(edit in_time, state) == "CHANGED 101 ann 1\nCELL * * jan 0.00 held\n"

  helpers.send_all(edit state, ["SET d0 rent jan 1"])
  expect advance(edit in_time, state) == "CHANGED 102 ann 1\nCELL * * jan 0.00 free\n"
  expect advance(edit behind, state) == "RESET 2101 1\nCELL * * jan 1.00 free\n"
}

test "edits that change only a pin are forgotten too" {
  var state = state_after(["ADD uk rent"])
  var behind = summary_of(state, "* * year")
  helpers.send_all(edit state, ["PIN * * year", "UNPIN * * year", "PIN * * year"])
  state.forget_first_changes(2)
  expect state.recent_edits.all().keys() == [3, 4]
  expect advance(edit behind, state) == "RESET 4 1\nCELL * * year 0.00 free pinned\n"
}

test "edits that have been heard of are forgotten, 1,000 at a time, and later ones are kept" {
  var state = state_after(["ADD uk rent"])
  for n in 2..=1_002 { helpers.send_all(edit state, ["SET uk rent jan {n}"]) }
  var summary = summary_of(state, "* * jan")
  helpers.send_all(edit state, ["SET uk rent jan 0"])

  state.forget_through(summary.revision)
  expect state.recent_edits.all().keys() == [1_001, 1_002, 1_003]
  state.forget_through(summary.revision)
  expect state.recent_edits.all().keys() == [1_003]
  expect advance(edit summary, state) == "CHANGED 1003 ann 1\nCELL * * jan 0.00 free\n"
}

test "a pin's new amount is remembered only as changes to its lines" {
  var state = state_after(["ADD uk rent", "PIN uk * jan"])
  var summary = summary_of(state, "uk * jan")
  helpers.send_all(edit state, ["PIN uk * jan 5"])
  expect state.recent_edits.get(3) is some(latest) and latest.mark is none
  expect advance(edit summary, state) == "CHANGED 3 ann 1\nCELL uk * jan 5.00 free pinned\n"
}
