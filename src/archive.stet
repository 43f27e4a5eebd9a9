// Puts a file's pieces together, checks the whole, and keeps it as FOLDER/crew/survey/name.
import io
import sha256
import server/store
import ./state { State }
import ./surveys { SurveyId }
import ./uploads { Piece, Upload, piece_size }

// Only `save` can make one, and a file can't be marked as verified without it.
pub check Verified { pub survey: SurveyId, pub upload: Upload }

data Mismatch {}

// Returns none, and leaves no file, if the bytes don't match the checksum that the crew listed. So
// two connections that finish a file at once can only write the same bytes.
pub fn save(
  folder: Path,
  saved: Frozen<State>,
  survey: SurveyId,
  upload: Upload,
  last: Piece,
) -> Verified? {
  claim if succeeds and result is not none { io.save_with returned _ }

  survey_folder: Path = "{folder}/{survey.crew}/{survey.name}"
  io.make_folders(survey_folder)
  io.save_with("{survey_folder}/{upload.file.name}", add => {
    var hash = sha256.Sha256.new()
    for offset in 0..upload.received by piece_size {
      bytes = store.read_state(saved, state => state.piece_at(survey, offset))
      hash.add(bytes)
      add(bytes)
    }

    if hash.digest_with(last.bytes) != upload.file.checksum { fail Mismatch {} }
    add(last.bytes)
  }) catch Mismatch(_) {
    return none
  }

  Verified { survey, upload }
}
