// Departments and expenses each form a tree, and are named by their paths, such as emea/sales/uk.

const max_name_size = 128

pub type Name = Text where is_name(it)

// There are no capitals, so that one department can't be spelled in two ways.
fn is_name(text: Str) -> Bool {
  text.size <= max_name_size and text.split('/').all(part => is_part(part))
}

fn is_part(text: Str) -> Bool {
  not text.is_empty() and text.bytes.all(c => c is 'a'..='z' | '0'..='9' | '-' | '_')
}

// Returns the groups that a name is in, from the widest down.
pub fn ancestors(name: Name) -> List<Text> {
  var found = List<Text>()
  for at, c in name.bytes {
    if c == '/' { found.push(name[..at]) }
  }

  found
}

expect ancestors("emea/sales/uk") == ["emea", "emea/sales"]
expect ancestors("emea") == []

expect is_name("emea/sales_2/uk-north")
expect is_name("a".repeat(128)) and not is_name("a".repeat(129))
expect ["", "/", "a/", "/a", "a//b", "Emea", "a b", "*", "é"].all(text => not is_name(text))
