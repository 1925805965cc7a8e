// Keeps track of the revision that each watcher has reached. The edits that all of them have heard
// of can be forgotten, and would otherwise take more memory than the tables do.
must only panic explicitly  // A panic in a shared value's method would end the server.

pub shared port Bookmarks = Counts { add, remove, earliest }

// How many bookmarks there are at each revision that has any.
pub type Counts { by_revision: Map<Int, Int> = Map() }

pub fn new() -> Counts { Counts {} }

fn Counts.add(edit self, revision: Int) -> Bookmark {
  @by_revision.increment(revision)
  Bookmark { revision }
}

fn Counts.remove(edit self, revision: Int) {
  edit count = @by_revision.get(revision) else panic("each bookmark was counted")
  if count > 1 { count -= 1 } else { @by_revision.swap_remove(revision) }
}

fn Counts.earliest(self) -> Int? { @by_revision.keys().min() }

// A watcher's place. It's given up when it's dropped, however its connection ends.
pub unique type Bookmark { revision: Int } cleanup Bookmarks.remove(revision)
