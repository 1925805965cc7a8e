// The tables that connections keep. Each holds its share of the room, and a watched one also holds
// a bookmark, so that the edits that it has yet to follow are remembered.
import server/config
import ./bookmarks { Bookmark, Bookmarks }
import ./rejection { Rejection }
import ./room
import ./state { database }
import ./summaries { Message, Summary }
import ./views { View }

// A table of the saved budget, and the room that it takes.
pub unique type KeptTable { summary: Summary, share: room.Share }

pub fn KeptTable.new(view: View) -> KeptTable {
  share = room.Share()
  summary = Summary(database.state(), view, share.max_bytes())
  kept = KeptTable { summary, share }
  kept.hold_room()
  kept
}

fn KeptTable.revision(self) -> Int { @summary.revision }

// The table's room covers this message too, so keep the table until the message has been sent.
pub fn KeptTable.listing(self) -> Message { @summary.listing() }

// A message lists the cells that have gone, so their room is kept until the next `hold_room`.
fn KeptTable.advance(edit self) -> Message? {
  earlier_memory = @summary.memory()
  news = @summary.advance(database.state(), @share.max_bytes())
  @hold_room(at_least: earlier_memory)
  news
}

fn KeptTable.hold_room(self, at_least: Size = 0) {
  if not @share.resize(max(@summary.memory(), at_least)) {
    panic("the table was made to fit, and no other task has run since")
  }
}

// `table` is as the client last heard of it, and `bookmark` keeps the edits that came after.
pub unique type Watch { pub readonly table: KeptTable, bookmark: Bookmark }

pub fn Watch.new(view: View) -> Watch {
  // The room counts only tables, and the budget itself may have filled the memory. A TABLE is still
  // served then, since it's gone once it's sent. A watch would last, and keep edits in memory too.
  if not config.has_memory_for_growth() { fail Rejection.busy }

  table = KeptTable(view)
  bookmark = Bookmarks.add(table.revision())
  Watch { table, bookmark }
}

pub fn Watch.revision(self) -> Int { @table.revision() }

// Follows the next edit, and passes `send` its message if there is one. It fails with `busy` if the
// table outgrows the room, and the watch is then of no use.
pub fn Watch.advance<E>(edit self, send: fn(Message) fails E) {
  news = @table.advance()
  @bookmark = Bookmarks.add(@revision())
  if news is some(message) { send(message) }
  @table.hold_room()  // This can only give room back.
}
