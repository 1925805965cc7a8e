// Parses a line of input into a request. README.md lists the commands.
import decimal
import ./lines { Cents, LineKey, Move }
import ./names { Group, Name }
import ./periods { Period }
import ./rejection { Rejection }
import ./views { Axis, Figure, View }

pub const max_request_size = 1_024

pub type Request = command(Command) | show(View) | watch(View) | unwatch | list_pins | blank

// A request to edit the budget.
pub type Command =
  | add(LineKey)
  | remove(LineKey)
  | move(Move)
  | set(Figure, Cents)
  | hold(Figure)
  | release(Figure)
  | pin(Figure, Cents?)
  | unpin(Figure)

// Returns the token, if the line is a LOGIN.
pub fn parse_login(line: [u8]) -> Text? {
  ["LOGIN", token] = (try line.utf8()).words().list()[..] else return none
  token
}

pub fn parse(line: [u8]) -> Request {
  if line.all(c => c is ' ' | '\t' | '\r') { return :blank }
  text = line.utf8() else fail Rejection.unknown
  words = text.words().list()
  match words[..] {
    ["ADD", department, expense] => :command(:add(parse_key(department, expense)))
    ["REMOVE", department, expense] => :command(:remove(parse_key(department, expense)))
    ["MOVE", source, target] =>
      :command(:move(Move { source: parse_name(source), target: parse_name(target) }))
    ["SET", department, expense, period, amount] =>
      :command(:set(parse_figure(department, expense, period), parse_amount(amount)))
    ["HOLD", department, expense, period] =>
      :command(:hold(parse_figure(department, expense, period)))
    ["RELEASE", department, expense, period] =>
      :command(:release(parse_figure(department, expense, period)))
    ["PIN", department, expense, period] =>
      :command(:pin(parse_figure(department, expense, period), none))
    ["PIN", department, expense, period, amount] =>
      :command(:pin(parse_figure(department, expense, period), parse_amount(amount)))
    ["UNPIN", department, expense, period] =>
      :command(:unpin(parse_figure(department, expense, period)))
    ["PINS"] => :list_pins
    ["TABLE", department, expense, period, ..] =>
      :show(parse_view(parse_figure(department, expense, period), words[4..]))
    ["WATCH", department, expense, period, ..] =>
      :watch(parse_view(parse_figure(department, expense, period), words[4..]))
    ["UNWATCH"] => :unwatch
    ["ADD" | "REMOVE" | "MOVE" | "SET" | "HOLD" | "RELEASE", ..] => fail Rejection.args
    ["PIN" | "UNPIN" | "PINS" | "TABLE" | "WATCH" | "UNWATCH", ..] => fail Rejection.args
    else => fail Rejection.unknown
  }
}

fn parse_name(word: Str) -> Name { Name.of(word) else fail Rejection.bad }
fn parse_group(word: Str) -> Group { Group.of(word) else fail Rejection.bad }

// A third decimal place is refused even if it's zero, since many people write 60000 as 60.000.
fn parse_amount(word: Str) -> Cents {
  if not word.bytes.all(c => c is '0'..='9' | '.') { fail Rejection.bad }
  cents = decimal.read_entered(word, 2) else fail Rejection.bad
  Cents.of(cents) else fail Rejection.bad
}

fn parse_key(department: Str, expense: Str) -> LineKey {
  (parse_name(department), parse_name(expense))
}

fn parse_figure(department: Str, expense: Str, period: Str) -> Figure {
  Figure {
    department: parse_group(department),
    expense: parse_group(expense),
    period: Period.from_name(period) else fail Rejection.bad,
  }
}

fn parse_view(figure: Figure, words: [Str]) -> View {
  if words.size > 2 { fail Rejection.args }  // A table has only rows and columns.
  View { figure, axes: words.map(word => Axis.from_name(word) else fail Rejection.bad) }
}
