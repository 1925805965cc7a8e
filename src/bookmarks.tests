with Bookmarks = new()

test "the earliest revision is that of the watcher who's furthest behind" {
  var first: Bookmark? = Bookmarks.add(3), second: Bookmark? = Bookmarks.add(3)
  first = Bookmarks.add(5)
  expect Bookmarks.earliest() == 3
  second = Bookmarks.add(7)
  expect Bookmarks.earliest() == 5
  _ = first.take()
  expect Bookmarks.earliest() == 7
  _ = second.take()
  expect Bookmarks.earliest() is none
}
