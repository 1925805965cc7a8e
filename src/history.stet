// Remembers the latest edits, so that a watcher who's behind can be told of each in turn.
part of state

// How far behind a watcher may fall, counted in changes to lines, and still be told of each edit.
const max_recent_changes = 4 * max_lines

// When a watcher who's far behind leaves, no one edit should have to forget all that it had kept.
const max_forgotten_at_once = 1_000

// `changes_before` counts the changes in all earlier edits since the server started. Tables only
// mark a pin, so to save memory, `pin` leaves out one that has just been given another amount.
pub data Edit { editor: Text, changes: List<LineChange>, pin: PinChange?, changes_before: Int }

// An edit that changes only a pin counts too, or any number of those would be remembered.
fn Edit.changes_through(self) -> Int { @changes_before + max(@changes.size, 1) }

// Records the latest edit, and forgets the oldest until at most `max_changes` are left.
fn State.remember(edit self, take latest: Edit, max_changes: Int) {
  claim identical(self, State { ..old self, recent_edits: @recent_edits })
  claim @recent_edits.row(@revision) is none
    or @recent_edits.row(@revision) is some(kept) and identical(kept.value, old latest)
  claim @has_no_new_edits_but_last(old self)

  first_kept = latest.changes_through() - max_changes
  @recent_edits.insert(@revision, Frozen.of(latest))
  while @recent_edits.all().limit(1).to_list() is [(revision, oldest)]
      and oldest.changes_before < first_kept {
    @recent_edits.remove(revision)
  }
}

// Forgets some of the oldest edits, but none after the revision `last`.
pub fn State.forget_through(edit self, last: Int) {
  claim identical(self, State { ..old self, recent_edits: @recent_edits })
  claim every revision: Int {
    identical(@recent_edits.row(revision), (old @recent_edits).row(revision))
      or (revision <= last and @recent_edits.row(revision) is none)
  }

  // The edits that are remembered are always the latest, with no gaps.
  oldest = @revision - @recent_edits.size() + 1
  for revision in oldest..min(last + 1, oldest + max_forgotten_at_once) {
    @recent_edits.remove(revision)
  }
}

// ## What watchers rely on

// Whether this is one revision on from `before`, and what it remembers of that edit is true.
pub spec fn State.has_recorded_edit_of(self, before: State) -> Bool {
  @revision == before.revision + 1
    and @has_no_new_edits_but_last(before)
    and (@recent_edits.row(@revision) is none
      or (@recent_edits.row(@revision) is some(latest) and latest.leads(before, self)))
}

// An earlier edit may be forgotten, but is never altered.
spec fn State.has_no_new_edits_but_last(self, before: State) -> Bool {
  every revision: Int {
    revision == @revision
      or @recent_edits.row(revision) is none
      or identical(@recent_edits.row(revision), before.recent_edits.row(revision))
  }
}

pub spec fn State.last_edit_is_by(self, editor: Str) -> Bool {
  if @recent_edits.row(@revision) is some(latest) { latest.editor == editor } else { true }
}

// Whether this is the edit that took the budget from `before` to `after`.
pub spec fn Edit.leads(self, before: State, after: State) -> Bool {
  after.revision == before.revision + 1
    and after.has_marks_of(before, @pin)
    and accounts_for(@changes, before.lines.entries(), after.lines.entries())
}

// The same, but only as to which figures are pinned.
spec fn State.has_marks_of(self, before: State, pin: PinChange?) -> Bool {
  every figure: Scope {
    @is_pinned(figure)
      == if pin is some(change) and change.figure == figure {
        change.cents is not none
      } else {
        before.is_pinned(figure)
      }
  }
}

// Whether every figure has moved by just what these changes did to it.
pub spec fn accounts_for(changes: [LineChange], before: [Row], after: [Row]) -> Bool {
  every heading: Heading {
    every period: Period {
      every measure: Measure {
        tally(after, heading, period, measure)
          == tally(before, heading, period, measure) + shift(changes, heading, period, measure)
      }
    }
  }
}

pub spec fn shift(
  changes: [LineChange],
  heading: Heading,
  period: Period,
  measure: Measure,
) -> Int {
  changes.sum(change => change.shift(heading, period, measure))
}

pub spec fn LineChange.shift(self, heading: Heading, period: Period, measure: Measure) -> Int {
  if covers(heading, @key) {
    measure.of_line(@after, period) - measure.of_line(@before, period)
  } else {
    0
  }
}
