// Numbers the names so that those under each of some groups are a range. Testing 50,000 lines
// against 1,000 pins then compares small numbers, however long or deep their names are.
import ./figures { is_under }
import ./names

// Where each group's names begin and end, in order.
pub type Ranks { bounds: List<Text> }
  claim every j in 0..@bounds.size {
    every i in 0..j { @bounds[i] <= @bounds[j] }
  }

// A rank is at most twice the number of groups. It's narrow so that many are compared at once.
pub data Span { start: i16, end: i16 }

pub fn Span.has(self, rank: i16) -> Bool { @start <= rank < @end }

pub fn Ranks.new(groups: [Text]) -> Ranks {
  claim every group in groups { result.has_group(group) }

  bounds = groups.map(group => "{group}/") + groups.map(group => names.past_members(group))
  Ranks { bounds: bounds.sorted() }
}

// With a '/' after it, a group's own name sorts next to its members'.
pub fn Ranks.of_name(self, name: Str) -> i16 {
  claim result == @rank(name.bytes + ['/'])

  @bounds_through("{name}/")
}

pub fn Ranks.of_group(self, group: Str) -> Span {
  proved require @has_group(group)
  claim @is_span_of(result, group)

  if group == names.everything { return Span { start: 0, end: i16(@bounds.size + 1) } }
  prove every name: Text {
    (@rank(group.bytes + ['/']) <= @rank(name.bytes + ['/']) < @rank(group.bytes + ['0']))
      == is_under(name, group)
  } by {
    under_is_a_range(name, group)
  }

  Span { start: @of_name(group), end: @bounds_through(names.past_members(group)) }
}

fn Ranks.bounds_through(self, text: Str) -> i16 {
  claim result == @rank(text.bytes)

  i16(@bounds.partition_point(bound => bound <= text))
}

// ## The terms of the claims, and their lemmas

pub spec fn Ranks.rank(self, text: [u8]) -> Int {
  @bounds.find_where(bound => text.less(bound)) else @bounds.size
}

pub spec fn Ranks.has_group(self, group: Str) -> Bool {
  @has_bound(group.bytes + ['/']) and @has_bound(group.bytes + ['0'])
}

spec fn Ranks.has_bound(self, text: [u8]) -> Bool { @bounds.any(bound => bound.bytes == text) }

pub spec fn Ranks.is_span_of(self, span: Span, group: Str) -> Bool {
  every name: Text {
    (span.start <= @rank(name.bytes + ['/']) < span.end) == is_under(name, group)
  }
}

proof fn under_is_a_range(name: Str, group: Str) {
  spec path = name.bytes + ['/']

  require group != "*"

  claim is_under(name, group)
    == (not path.less(group.bytes + ['/']) and path.less(group.bytes + ['0']))

  prove is_under(name, group) == path.starts_with(group.bytes + ['/'])
}

test "a name's rank is in a group's span exactly if it's under that group" {
  all: List<Text> = ["a", "a-b", "a/b", "a/b/c", "a/b0", "a0", "a0/b", "ab", "b"]
  (name, group) = (each(all), each(all + ["*"]))
  ranks = Ranks([each(all), group, "*"])
  expect ranks.of_group(group).has(ranks.of_name(name)) == names.is_in(name, group)
}
