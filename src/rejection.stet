// Why a request was rejected. The client gets "ERR" and the case's name, and nothing has changed.
pub type Rejection =
  | unknown    // There's no such command, or it's a PIECE whose line can't be read.
  | args       // An argument is missing, extra, malformed or out of range.
  | missing    // The crew has no such survey, or it has no such file.
  | outline    // An outline is flat, or it crosses or touches itself.
  | large      // The survey would have too many cells, files or photographed cells.
  | conflict   // It contradicts what the crew said earlier.
  | ambiguous  // A photo that would be sharp duplicates only part of a viewpoint, or several.
  | count      // The server's list has a different number of files than the crew's.
  | listing    // The crew hasn't said that its list is complete, or has added to it since.
  | damaged    // The piece doesn't match its checksum, so it has to be sent again.
  | unwanted   // The piece isn't the one that the server is waiting for.
