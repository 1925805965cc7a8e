// These tests break each of the store's rules on purpose, which the commands never do.
import ./helpers { state_after }

const rent: LineKey = ("uk", "rent")

// Returns whether the rules allow this edit to a budget that has only the UK's rent, held in
// January.
fn is_allowed(make_edit: fn(edit State)) -> Bool {
  before = state_after(["ADD uk rent", "SET uk rent year 12", "HOLD uk rent jan"])
  var after = copy before, tx = saved_state.fake_tx("", Moment.epoch())
  make_edit(edit after)
  saved_state.run_rules(before, after, edit tx)
  tx.broken_rule is none
}

fn add_cent(edit state: State, month: Int) {
  expect state.lines.update(rent, line => { line.months[month].cents += 1 })
}

test "a detail can't change without the total" {
  expect not is_allowed(state => add_cent(edit state, 1))
  expect is_allowed(state => {
    add_cent(edit state, 1)
    state.total += 1
  })
}

test "a held detail can't be changed or removed" {
  expect not is_allowed(state => {
    add_cent(edit state, 0)
    state.total += 1
  })

  expect not is_allowed(state => {
    state.lines.remove(rent)
    state.total = 0
  })
}
