// Puts a file's pieces together, checks the whole, and keeps it as FOLDER/crew/survey/name.
import io
import sha256
import server/store
import ./state { State }
import ./surveys { SurveyId }
import ./uploads { Piece, Upload, piece_size }

// Only `save` can make one, and a file can't be marked as verified without it.
pub check Verified { pub survey: SurveyId, pub upload: Upload }

data Mismatch {}

// Returns none, and leaves no file, if the bytes don't match the checksum that the crew listed. So
// two connections that finish a file at once can only write the same bytes.
pub fn save(
  folder: Path,
  saved: Frozen<State>,
  survey: SurveyId,
  upload: Upload,
  last: Piece,
) -> Verified? {
  claim if succeeds and result is not none { io.save_with returned _ }

  crew_folder: Path = "{folder}/{survey.crew}"
  survey_folder: Path = "{crew_folder}/{survey.name}"

  // Each is made by itself, since only the deepest is synced if they're already there. A try that
  // was cut short may have left the others unsynced, to be lost in a power failure.
  for level in [folder, crew_folder, survey_folder] { io.make_folders(level) }

  io.save_with("{survey_folder}/{upload.file.name}", add => {
    var hash = sha256.Sha256.new()
    for offset in 0..upload.received by piece_size {
      bytes = store.read_state(saved, state => state.piece_at(survey, offset))
      hash.add(bytes)
      add(bytes)
    }

    if hash.digest_with(last.bytes) != upload.file.checksum { fail Mismatch {} }
    add(last.bytes)
  }) catch Mismatch(_) {
    return none
  }

  Verified { survey, upload }
}
