// Why a request was rejected. The client gets "ERR" and the case's name, and nothing has changed.
pub type Rejection =
  | unknown   // There's no such command.
  | args      // An argument is missing, extra, malformed or out of range.
  | missing   // The crew has no such survey.
  | outline   // An outline is flat, or it crosses or touches itself.
  | large     // The survey would have too many cells, files or photographed cells.
  | conflict  // It contradicts what the crew said earlier.
