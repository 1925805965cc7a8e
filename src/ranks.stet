// Numbers the names so that those under each of some groups are a range. Testing 50,000 lines
// against 1,000 pins then compares small numbers, however long or deep their names are.
import ./names

// Where each group's names begin and end, in order.
pub type Ranks { bounds: List<Text> }

// A rank is at most twice the number of groups. It's narrow so that many are compared at once.
pub data Span { start: i16, end: i16 }

pub fn Span.has(self, rank: i16) -> Bool { @start <= rank < @end }

pub fn Ranks.new(groups: [Text]) -> Ranks {
  bounds = groups.map(group => "{group}/") + groups.map(group => names.past_members(group))
  Ranks { bounds: bounds.sorted() }
}

// With a '/' after it, a group's own name sorts next to its members'.
pub fn Ranks.of_name(self, name: Str) -> i16 { @bounds_through("{name}/") }

// The group has to be one of those that the ranks were made for.
pub fn Ranks.of_group(self, group: Str) -> Span {
  if group == names.everything { return Span { start: 0, end: i16(@bounds.size + 1) } }
  Span { start: @of_name(group), end: @bounds_through(names.past_members(group)) }
}

fn Ranks.bounds_through(self, text: Str) -> i16 {
  i16(@bounds.partition_point(bound => bound <= text))
}

test "a name's rank is in a group's span exactly if it's under that group" {
  all: List<Text> = ["a", "a-b", "a/b", "a/b/c", "a/b0", "a0", "a0/b", "ab", "b"]
  (name, group) = (each(all), each(all + ["*"]))
  ranks = Ranks([each(all), group, "*"])
  expect ranks.of_group(group).has(ranks.of_name(name)) == names.is_in(name, group)
}
