// Lemmas about the stored budget.
part of state

proof fn one_more_change(
  changes: [LineChange],
  at: Int,
  first: [Row],
  before: [Row],
  after: [Row],
) {
  require 0 <= at < changes.size and accounts_for(changes[..at], first, before)
  require every heading: Heading {
    every period: Period {
      every measure: Measure {
        tally(after, heading, period, measure)
          == tally(before, heading, period, measure) + changes[at].shift(heading, period, measure)
      }
    }
  }

  claim accounts_for(changes[..at + 1], first, after)
}
