// Parses a line of input into a request. README.md lists the commands.
import ./lines { LineKey }
import ./names { Name }
import ./rejection { Rejection }

pub type Request = command(Command)

// A request to edit the budget.
pub type Command = add(LineKey)

pub fn parse(line: [u8]) -> Request {
  text = line.utf8() else fail Rejection.unknown
  match text.words().list()[..] {
    ["ADD", department, expense] => :command(:add((parse_name(department), parse_name(expense))))
    ["ADD", ..] => fail Rejection.args
    else => fail Rejection.unknown
  }
}

fn parse_name(word: Str) -> Name { Name.of(word) else fail Rejection.bad }
