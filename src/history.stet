// Remembers the latest edits, so that a watcher who's behind can be told of each in turn.
part of state

// How far behind a watcher may fall, counted in changes to lines, and still be told of each edit.
const max_recent_changes = 4 * max_lines

// When a watcher who's far behind leaves, no one edit should have to forget all that it had kept.
const max_forgotten_at_once = 1_000

// A figure that an edit pinned or unpinned. A table marks a pin's cell, but takes its amount from
// the lines.
pub data MarkChange { figure: Figure, is_pinned: Bool }

// `changes_before` counts the changes in all earlier edits since the server started.
pub data Edit { editor: Text, changes: List<LineChange>, mark: MarkChange?, changes_before: Int }

// An edit that changes only a pin counts too, or any number of those would be remembered.
fn Edit.changes_through(self) -> Int { @changes_before + max(@changes.size, 1) }

// Returns what this change would do to a pin's mark. A new amount does nothing to it.
fn State.mark_change(self, pin: PinChange?) -> MarkChange? {
  change = try pin
  is_pinned = change.cents is not none
  was_pinned = @pinned_amount(change.figure) is not none
  if is_pinned == was_pinned { none } else { MarkChange { figure: change.figure, is_pinned } }
}

// Records the edit that made this revision.
fn State.remember(edit self, editor: Str, take changes: List<LineChange>, take mark: MarkChange?) {
  claim identical(self, State { ..old self, recent_edits: @recent_edits })
  claim if @recent_edits.row(@revision) is some(kept) {
    kept.editor == editor and kept.changes == old changes and kept.mark == old mark
  }

  claim @has_no_new_edits_but_last(old self)

  changes_before = @recent_edits.get(@revision - 1)?.changes_through() else 0
  latest = Edit { editor, changes, mark, changes_before }
  first_kept = latest.changes_through() - max_recent_changes
  @recent_edits.insert(@revision, Frozen.of(latest))
  @forget_first_changes(first_kept)
}

fn State.oldest_edit(self) -> (Int, Frozen<Edit>)? {
  @recent_edits.all().first().map(row => (row.key(), row.value()))
}

// Forgets each edit that has one of the first `count` changes since the server started.
fn State.forget_first_changes(edit self, count: Int) {
  while @oldest_edit() is some((revision, oldest)) and oldest.changes_before < count {
    @recent_edits.remove(revision)
  }
}

// Forgets some of the oldest edits, but none after the revision `last`.
pub fn State.forget_through(edit self, last: Int) {
  claim identical(self, State { ..old self, recent_edits: @recent_edits })
  claim every revision: Int {
    identical(@recent_edits.row(revision), (old @recent_edits).row(revision))
      or (revision <= last and @recent_edits.row(revision) is none)
  }

  (oldest, _) = @oldest_edit() else return
  for revision in oldest..min(last + 1, oldest + max_forgotten_at_once) {
    @recent_edits.remove(revision)
  }
}

// ## What watchers rely on

// Whether this is one revision on from `before`, and what it remembers of that edit is true.
pub spec fn State.has_recorded_edit_of(self, before: State) -> Bool {
  @revision == before.revision + 1
    and @has_no_new_edits_but_last(before)
    and (@recent_edits.row(@revision) is none
      or (@recent_edits.row(@revision) is some(latest) and latest.leads(before, self)))
}

// An earlier edit may be forgotten, but is never altered.
spec fn State.has_no_new_edits_but_last(self, before: State) -> Bool {
  every revision: Int {
    revision == @revision
      or @recent_edits.row(revision) is none
      or identical(@recent_edits.row(revision), before.recent_edits.row(revision))
  }
}

pub spec fn State.last_edit_is_by(self, editor: Str) -> Bool {
  if @recent_edits.row(@revision) is some(latest) { latest.editor == editor } else { true }
}

// Whether this is the edit that took the budget from `before` to `after`.
pub spec fn Edit.leads(self, before: State, after: State) -> Bool {
  after.revision == before.revision + 1
    and after.has_marks_of(before, @mark)
    and accounts_for(@changes, before.lines.entries(), after.lines.entries())
}

// Whether the same figures are pinned as in `before`, but for this change.
spec fn State.has_marks_of(self, before: State, mark: MarkChange?) -> Bool {
  every figure: Figure {
    @is_pinned(figure)
      == if mark is some(change) and change.figure == figure {
        change.is_pinned
      } else {
        before.is_pinned(figure)
      }
  }
}

// Whether every figure has moved by just what these changes did to it.
pub spec fn accounts_for(changes: [LineChange], before: [Row], after: [Row]) -> Bool {
  every heading: Heading {
    every period: Period {
      every measure: Measure {
        tally(after, heading, period, measure)
          == tally(before, heading, period, measure) + shift(changes, heading, period, measure)
      }
    }
  }
}

pub spec fn shift(
  changes: [LineChange],
  heading: Heading,
  period: Period,
  measure: Measure,
) -> Int {
  changes.sum(change => change.shift(heading, period, measure))
}

pub spec fn LineChange.shift(self, heading: Heading, period: Period, measure: Measure) -> Int {
  if covers(heading, @key) {
    measure.of_line(@after, period) - measure.of_line(@before, period)
  } else {
    0
  }
}
