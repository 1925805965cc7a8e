// A pin keeps a figure's total while money moves among its details.
import server/store
import ./lines { Cents }
import ./names { Group }
import ./periods { Period }
import ./views { Scope }

pub const max_pins = 1_000

type PeriodName = Text where Period.from_name(it) is not none

// A figure's three words. A space sorts before all that a word can have, so these keys are in the
// byte order of the lines that list them.
pub type PinKey = (Group, Group, PeriodName)

// Each pinned figure's amount.
pub type Pins = store.Table<PinKey, Cents>

// What an edit does to one figure's pin. `cents` is none if it removes the pin.
pub data PinChange { figure: Scope, cents: Cents? }

pub fn key_of(figure: Scope) -> PinKey { (figure.department, figure.expense, figure.period.name) }

pub fn figure_of(key: PinKey) -> Scope {
  period = Period.from_name(key.2) else panic("a PeriodName names a period")
  Scope { department: key.0, expense: key.1, period }
}

// Returns the figures that have none of the others inside them.
pub fn innermost(among: [Scope]) -> List<Scope> {
  among.filter(figure => not among.any(other => other.is_inside(figure) and other != figure))
}

const bytes_per_piece = 32 << 10

// Writes the reply to PINS a piece at a time, so that a slow reader holds little memory.
pub fn write_listing<E>(pins: Pins, revision: Int, write: fn(Str) fails E) {
  var piece = "PINS {revision} {pins.size()}\n"
  for row in pins.all() {
    if piece.size >= bytes_per_piece { write(replace(edit piece, "")) }
    (department, expense, period) = row.key()
    piece.add("PIN {department} {expense} {period} {lines.Amount.units(row.value()).text()}\n")
  }

  write(piece)
}
