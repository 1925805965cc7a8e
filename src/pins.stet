// A pin keeps a figure's total while money moves among its details.
import server/store
import ./figures { is_inside }
import ./lines { Cents }
import ./long_replies { LongReply, Piece }
import ./names { Group }
import ./periods { Period }
import ./views { Figure }

pub const max_pins = 1_000

type PeriodName = Text where Period.from_name(it) is not none

// A figure's three words. A space sorts before all that a word can have, so these keys are in the
// byte order of the lines that list them.
pub type PinKey = (Group, Group, PeriodName)

// Each pinned figure's amount.
pub type Pins = store.Table<PinKey, Cents>

// What an edit does to one figure's pin. `cents` is none if it removes the pin.
pub data PinChange { figure: Figure, cents: Cents? }

pub fn key_of(figure: Figure) -> PinKey { (figure.department, figure.expense, figure.period.name) }

pub fn figure_of(key: PinKey) -> Figure {
  claim result == figure_at(key)

  period = Period.from_name(key.2) else panic("a PeriodName names a period")
  Figure { department: key.0, expense: key.1, period }
}

// Returns the figures that have none of the others inside them.
pub fn innermost(among: [Figure]) -> List<Figure> {
  claim result == innermost_of(among)

  among.filter(figure => not among.any(other => other.is_inside(figure) and other != figure))
}

// The reply to PINS. Its copy of the table shares the budget's rows.
pub data Listing { revision: Int, pins: Pins }

const bytes_per_piece = 56 << 10  // That's about as large as a piece of a table's message.

pub Listing is LongReply {
  fn piece_from(self, row: Size) -> Piece {
    var text = if row == 0 { "PINS {@revision} {@pins.size()}\n" } else { "" }
    for at, pin in @pins.all() {
      if at < row { continue }
      if text.size >= bytes_per_piece { return Piece { text, next_row: at } }
      (department, expense, period) = pin.key()
      text.add("PIN {department} {expense} {period} {lines.Amount.units(pin.value()).text()}\n")
    }

    Piece { text, next_row: none }
  }
}

// ## The terms of the claims, and their lemmas

pub spec fn figure_at(key: PinKey) -> Figure {
  Figure { department: key.0, expense: key.1, period: Period.from_name(key.2) else :year }
}

pub proof fn each_figure_has_one_key(figure: Figure) {
  claim every key: PinKey { (figure_at(key) == figure) == (key == key_of(figure)) }
  claim every other: Figure { (key_of(other) == key_of(figure)) == (other == figure) }
}

pub spec fn innermost_of(among: [Figure]) -> [Figure] {
  among.filter(figure => not among.any(other => is_inside(other, figure) and other != figure))
}

pub proof fn has_an_innermost(among: [Figure], figure: Figure) {
  require among.has(figure)
  claim innermost_of(among).any(inner => is_inside(inner, figure))

  spec inner = narrowed(among, figure)
  prove innermost_of(among).has(inner)
}

spec fn narrowed(among: [Figure], figure: Figure) -> Figure {
  claim is_inside(result, figure) and (result == figure or among.has(result))
  claim every other in among { other == result or not is_inside(other, result) }

  last = among.last() else return figure
  inner = narrowed(among[..among.size - 1], figure)
  proof figures.inside_is_an_order(last, inner)
  if is_inside(last, inner) { last } else { inner }
}
