// Puts a file's pieces together, checks the whole, and keeps it as FOLDER/crew/survey/name.
import io
import sha256
import server/store
import ./photos { Checksum, FileName }
import ./state { State }
import ./surveys { SurveyId }
import ./uploads { Piece, Upload, piece_size }

// Only `save` can make one, and a file can't be marked as verified without it.
pub check Verified { pub id: SurveyId, pub upload: Upload, contents: ProofOnly<List<u8>> }

data Mismatch {}

// What has been written to a file so far.
type Written {
  hash: sha256.Sha256 = sha256.Sha256.new(),
  size: Size = 0,
  contents: ProofOnly<List<u8>> = proof_only([]),
}
  claim @size == @contents.size and @hash.has_input(@contents)

// A proof can't see what `write` is given, so this has to be its only caller.
fn Written.add(edit self, bytes: [u8], write: fn([u8]) fails io.Error) {
  write(bytes)
  spec before = @hash
  @size += bytes.size
  @hash.add(bytes)
  proof @hash.add_appends_input(before, @contents, bytes)
  @contents = proof_only(@contents + bytes)
}

fn Written.checksum(self) -> Checksum {
  claim result == sha256.sha256_of(@contents)

  @hash.digest()
}

// Only the claim below calls this, so that a slip in `save` can't change both.
fn place_of(folder: Path, id: SurveyId, name: FileName) -> Path {
  of_crew: Path = "{folder}/{id.crew}"
  of_survey: Path = "{of_crew}/{id.name}"
  "{of_survey}/{name}"
}

// Returns none, and leaves no file, if the bytes don't match the checksum that the crew listed. So
// two connections that finish a file at once can only write the same bytes.
pub fn save(
  folder: Path,
  saved: Frozen<State>,
  id: SurveyId,
  upload: Upload,
  last: Piece,
) -> Verified? {
  claim if succeeds and result is not none { io.save_with returned _ }

  // **Verified.** What was written matches the checksum that the crew listed.
  claim if succeeds and result is some(verified) {
    verified.id == id
      and verified.upload == upload
      and sha256.sha256_of(verified.contents) == upload.file.checksum
  }

  // **Corrupt.** Only the bytes are ever blamed on the file, and not a fault in saving them.
  claim if succeeds and result is none {
    any Written.checksum(_) returned found { found != upload.file.checksum }
  }

  // **Our own folder.** Nothing else is saved, and the save is one that survives a power failure.
  claim never uses files except [io.make_folders, io.save_with, store.DiskReads.got]
  claim before io.save_with(path, is_durable, _) {
    is_durable and path == place_of(folder, id, upload.file.name)
  }

  crew_folder: Path = "{folder}/{id.crew}"
  survey_folder: Path = "{crew_folder}/{id.name}"

  // Each is made by itself, since only the deepest is synced if they're already there. A try that
  // was cut short may have left the others unsynced, to be lost in a power failure.
  for level in [folder, crew_folder, survey_folder] { io.make_folders(level) }

  var written = Written {}
  io.save_with("{survey_folder}/{upload.file.name}", write => {
    for offset in 0..upload.received by piece_size {
      written.add(store.read_state(saved, state => state.piece_at(id, offset)), write)
    }

    written.add(last.bytes, write)
    if written.checksum() != upload.file.checksum { fail Mismatch {} }
  }) catch Mismatch(_) {
    return none
  }

  Verified { id, upload, contents: written.contents }
}
