// Why a request was refused. The client gets "ERR" and the case's name.
pub type Rejection =
  | unknown      // There's no such command.
  | args         // It has the wrong number of arguments.
  | bad          // An argument is malformed or out of range.
  | exists       // The budget already has that line.
  | nested       // The new line's department or expense is above or below one that has lines.
  | full         // The budget has as many lines as it can.
  | in_use       // The line can't be removed, because one of its details is held or isn't zero.
  | missing      // No line of the budget matches.
  | too_large    // The whole budget would come to more than it can hold.
  | held         // The target can't be met, because every detail is held.
  | below_held   // The target can't be met, because the held details alone come to more.
  | busy         // The server is too short of memory for that table.
  | not_saved    // The edit couldn't be saved, and nothing changed.
  | maybe_saved  // Saving went wrong partway, so the edit may or may not have happened.
