// Departments and expenses each form a tree, and are named by their paths, such as emea/sales/uk.
import ./figures

pub const max_name_size = 128

pub type Name = Text where is_name(it)

pub const everything = "*"

// A name and all that's below it, or else the whole tree.
pub type Group = Text where it == everything or is_name(it)

// There are no capitals, so that one department can't be spelled in two ways.
fn is_name(text: Str) -> Bool {
  text.size <= max_name_size and text.split('/').all(part => is_part(part))
}

fn is_part(text: Str) -> Bool {
  not text.is_empty() and text.bytes.all(c => c is 'a'..='z' | '0'..='9' | '-' | '_')
}

// Returns the groups that a name is in, from the widest down.
pub fn ancestors(name: Name) -> List<Text> {
  claim every group: Text { result.has(group) == figures.is_below(name, group) }

  var found = List<Text>()
  for at, c in name.bytes {
    if c == '/' { found.push(name[..at]) }
  }

  found
}

pub fn is_in(name: Str, group: Str) -> Bool {
  claim result == figures.is_under(name, group)

  group == everything or name == group or (name.starts_with(group) and name[group.size] == '/')
}

// Returns the first text that sorts after all of the names below a group, since '0' follows '/'.
pub fn past_members(group: Str) -> Text { "{group}0" }

pub fn is_one_level_below(name: Str, group: Str) -> Bool {
  claim result == figures.is_member(name, group)

  start = if group == everything { 0 } else { group.size + 1 }
  name != group and is_in(name, group) and not name.bytes[start..].has('/')
}

// Returns the member of `group` that `name` is in. The name has to be below the group.
pub fn one_level_below(group: Str, name: Name) -> Str {
  proved require name != group and figures.is_under(name, group)
  claim every member: Text {
    (member == result) == (figures.is_member(member, group) and figures.is_under(name, member))
  }

  start = if group == everything { 0 } else { group.size + 1 }
  name[..start + name[start..].find_or_end('/')]
}

expect is_in("emea/uk", "*") and is_in("emea/uk", "emea") and is_in("emea/uk", "emea/uk")
expect not is_in("emea/ukraine", "emea/uk") and not is_in("emea", "emea/uk")

expect one_level_below("*", "emea/sales/uk") == "emea"
expect one_level_below("emea", "emea/sales/uk") == "emea/sales"
expect one_level_below("emea/sales", "emea/sales/uk") == "emea/sales/uk"

expect ancestors("emea/sales/uk") == ["emea", "emea/sales"]
expect ancestors("emea") == []

expect is_name("emea/sales_2/uk-north")
expect is_name("a".repeat(128)) and not is_name("a".repeat(129))
expect ["", "/", "a/", "/a", "a//b", "Emea", "a b", "*", "é"].all(text => not is_name(text))
