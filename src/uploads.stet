// A survey uploads one file at a time, so that the whole of a slow link goes to the best photo.
import ./photos { File, FileSize }

pub const piece_size = 64 << 10

// A file that the server has asked for, and has the first `received` bytes of. It's never all of
// them, since the last piece ends the upload.
pub data Upload { file: File, size: FileSize, received: Size = 0 } where received < size

// Every piece but the last is a whole `piece_size`.
pub fn Upload.next_length(self) -> Size { min(@size - @received, piece_size) }

pub fn Upload.request(self) -> Text { "SEND {@file.name} {@received} {@next_length()}" }
