// Why a request was refused. The client gets "ERR" and the case's name.
pub type Rejection =
  | unknown      // There's no such command.
  | args         // It has the wrong number of arguments.
  | bad          // An argument is malformed or out of range.
  | exists       // The budget already has that line, or the department that a move would make.
  | nested       // The new department or expense is above or below one that has lines.
  | full         // The budget has as many lines as it can, or as many pins.
  | in_use       // The line has a detail that's held or isn't zero, or a pin would have no line.
  | missing      // No line of the budget matches.
  | overlaps     // The new pin and another are neither apart, nor one inside the other.
  | too_large    // The whole budget would come to more than it can hold.
  | held         // The target can't be met, because every detail is held.
  | below_held   // The target can't be met, because the held details alone come to more.
  | pinned       // The target can't be met, or the move made, while pinned totals stay put.
  | busy         // The server is too short of memory for that table.
  | not_saved    // The edit couldn't be saved, and nothing changed.
  | maybe_saved  // Saving went wrong partway, so the edit may or may not have happened.
