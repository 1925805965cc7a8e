// Parses a line of input into a request. README.md lists the commands.
import ./lines { LineKey }
import ./names { Name }
import ./rejection { Rejection }

pub const max_request_size = 1_024

pub type Request = command(Command)

// A request to edit the budget.
pub type Command = add(LineKey)

// Returns the token, if the line is a LOGIN.
pub fn parse_login(line: [u8]) -> Text? {
  ["LOGIN", token] = (try line.utf8()).words().list()[..] else return none
  token
}

pub fn parse(line: [u8]) -> Request {
  text = line.utf8() else fail Rejection.unknown
  match text.words().list()[..] {
    ["ADD", department, expense] => :command(:add((parse_name(department), parse_name(expense))))
    ["ADD", ..] => fail Rejection.args
    else => fail Rejection.unknown
  }
}

fn parse_name(word: Str) -> Name { Name.of(word) else fail Rejection.bad }
