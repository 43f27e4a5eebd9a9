// What a crew tells the server about its photos, and what has become of each file.
import ./grid { Span }
import ./ground { Outline, Point }
import ./spots { Viewpoint }
import ./surveys { Sharpness }

pub const max_files = 20_000  // in one survey

pub type FileName = Text where surveys.is_file_name(it)
pub type FileSize = Int where 1 <= it <= 256 << 20
pub type Checksum = [u8; 32]  // a SHA-256

pub data Description { size: FileSize, sharpness: Sharpness, camera: Point, outline: Outline }

pub fn Description.with_size(self, size: FileSize) -> Description { Description { ..self, size } }

// One line of a crew's list.
pub data Entry { name: FileName, checksum: Checksum, description: Description }

// Files that have the same checksum are copies of one Photo.
pub data Photo {
  description: Description,
  viewpoint: Viewpoint,
  footprint: List<Span>,  // the cells that are wholly inside its outline
}

pub type Status =
  | listed    // The crew has it, and the server doesn't.
  | verified  // The server has all of it, and it matches its checksum.
  | corrupt   // Each piece arrived intact, and together they don't match its checksum.
  | lost      // The crew can't read it.

pub data File { name: FileName, checksum: Checksum, status: Status = :listed }

pub fn is_sharp(score: Sharpness, limit: Sharpness) -> Bool { score > limit }
