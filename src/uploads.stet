// A survey uploads one file at a time, so that the whole of a slow link goes to the best photo.
import sha256
import ./photos { Checksum, File, FileName, FileSize }

pub const piece_size = 64 << 10

// A file that the server has asked for, and has the first `received` bytes of. It's never all of
// them, since the last piece ends the upload.
pub data Upload {
  planned_at: Size,  // the survey's revision, which tells two tries at one file apart
  file: File,
  size: FileSize,
  received: Size = 0,
} where received < size

// Every piece but the last is a whole `piece_size`.
pub fn Upload.next_length(self) -> Size { min(@size - @received, piece_size) }

pub fn Upload.request(self) -> Text { "SEND {@file.name} {@received} {@next_length()}" }

pub type PieceLength = Int where 1 <= it <= piece_size
pub data PieceHeader { name: FileName, offset: Size, length: PieceLength, checksum: Checksum }

// Part of a file, which wasn't damaged on its way here.
pub type Piece {
  pub readonly name: FileName,
  pub readonly offset: Size,
  pub readonly bytes: List<u8>,
}

pub fn PieceHeader.check(self, take bytes: List<u8>) -> Piece? {
  claim (result is not none) == (sha256.sha256(old bytes) == @checksum)
  claim if result is some(piece) {
    piece.bytes == old bytes and piece.offset == @offset and piece.name == @name
  }

  if sha256.sha256(bytes) == @checksum {
    Piece { name: @name, offset: @offset, bytes }
  } else {
    none
  }
}

pub fn Upload.wants(self, piece: Piece) -> Bool {
  // Pieces leave no gap, and only the last one reaches the end of the file.
  claim if result {
    piece.offset == @received and piece.offset + piece.bytes.size <= @size
  }

  claim if result {
    @is_at_last_piece() == (piece.offset + piece.bytes.size == @size)
  }

  piece.name == @file.name and piece.offset == @received and piece.bytes.size == @next_length()
}

pub fn Upload.is_at_last_piece(self) -> Bool { @size - @received <= piece_size }
