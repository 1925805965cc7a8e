const megabyte = 1 << 20

with Room = Ledger { capacity: 3 * megabyte, free: 3 * megabyte }

test "tables share the room, and give it back when they shrink or go" {
  first = Share()
  expect first.resize(2 * megabyte)
  expect first.max_bytes() == 3 * megabyte and Share().max_bytes() == megabyte
  expect not Share().resize(megabyte + 1)
  expect Share().resize(megabyte)
  expect first.resize(3 * megabyte)
  expect first.resize(megabyte)
  expect Share().resize(2 * megabyte)
}

test "a small table fits even when the room is full" {
  large = Share()
  expect large.resize(3 * megabyte)
  expect Share().max_bytes() == 128 << 10
  expect Share().resize(128 << 10)
  expect not Share().resize((128 << 10) + 1)
}
