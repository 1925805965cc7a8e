// Limits the memory that all clients' tables take together, so that they can't crowd edits out.
// The listener doesn't, since it limits only a single connection and data that outlasts one.
must only panic explicitly  // A panic in a shared value's method would end the server.

import runtime

// A table this small comes out of its connection's own memory, so large ones can't shut it out.
const small_table_bytes = 128 << 10

pub shared port Room = Ledger { new_id, available, resize, release }

// The bytes that each table has been given, by its share's id.
pub type Ledger { capacity: Size, free: Size, given: Map<u64, Size> = Map(), last_id: u64 = 0 }
  // No room is given twice, and none is lost.
  claim @free + @given.values().sum() == @capacity

// Tables get a fifth of the process's memory. The runtime stops large tasks once three quarters is
// in use, and the budget, its recent edits and the largest edit need most of that.
pub fn new() -> Ledger {
  limit = runtime.read(:memory_limit) else Size.max_items()
  capacity = Size.of(limit / 5) else panic("a limit on memory is a size")
  Ledger { capacity, free: capacity }
}

fn Ledger.new_id(edit self) -> u64 {
  @last_id = @last_id +% 1
  @last_id
}

fn Ledger.available(self, id: u64) -> Size { @free + (@given.get(id) else 0) }

fn Ledger.resize(edit self, id: u64, bytes: Size) -> Bool {
  // It's refused only if it wouldn't fit beside the others.
  spec others = (old @given).values().sum() - ((old @given).get(id) else 0)
  claim result == (others + bytes <= @capacity)
  claim if result { @given.get(id) == bytes } else { identical(self, old self) }

  left = @available(id) - bytes
  if left < 0 { return false }
  @free = left
  @given[id] = bytes
  true
}

fn Ledger.release(edit self, id: u64) { @free += @given.swap_remove(id) else 0 }

// One table's part of the room. It's given back when it's dropped, however its connection ends.
pub unique type Share { id: u64 } cleanup Room.release(id)

pub fn Share.new() -> Share { Share { id: Room.new_id() } }

// The largest that its table could be just now.
pub fn Share.max_bytes(self) -> Size { max(Room.available(@id), small_table_bytes) }

// Returns false if there's no room for a table of this size.
pub fn Share.resize(self, bytes: Size) -> Bool {
  Room.resize(@id, if bytes <= small_table_bytes { 0 } else { bytes })
}
