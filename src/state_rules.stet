// The rules that every change to the stored data has to follow. They're proved for every command,
// including any that's added later. They also run after each change, and nothing is saved if one is
// broken.
part of state

pub State is saved_state.Stored {
  fn rules(before: State, after: State, edit tx: saved_state.Tx) {
    requirements_are_fixed = after.surveys.all_old_rows(before.surveys, _ => false)
    kept_requirements =
      tx.keeps_rule("a survey's requirements never change", requirements_are_fixed)
    proved require kept_requirements

    photos_are_fixed = after.photos.all_old_rows(before.photos, _ => false)
    kept_photos = tx.keeps_rule("a photo never changes", photos_are_fixed)
    proved require kept_photos

    spots_are_fixed = after.spots.all_old_rows(before.spots, _ => false)
    kept_spots = tx.keeps_rule("a spot never changes", spots_are_fixed)
    proved require kept_spots

    verified_is_final = after.files.all_old_rows(before.files, file => file.status is not :verified)
    kept_verified = tx.keeps_rule("a verified file stays verified", verified_is_final)
    proved require kept_verified

    files_are_kept = after.files.all_changes(before.files, (_, was, now) => is_same_file(was, now))
    kept_files =
      tx.keeps_rule("a file starts as listed, and keeps its name and checksum", files_are_kept)
    proved require kept_files

    judged_when_whole = after.files.all_changes(before.files, (key, _, now) => {
      if now is some(file) and file.status is :verified | :corrupt {
        before.is_at_last_piece_of(key.0, file)
      } else {
        true
      }
    })

    kept_judged =
      tx.keeps_rule("only its last piece makes a file verified or corrupt", judged_when_whole)
    proved require kept_judged
  }
}

fn is_same_file(was: File?, now: File?) -> Bool {
  file = now else return false
  earlier = was else return file.status is :listed
  file.name == earlier.name and file.checksum == earlier.checksum
}

fn State.is_at_last_piece_of(self, id: SurveyId, file: File) -> Bool {
  upload = @progress.get(id)?.upload else return false
  upload.file.name == file.name
    and upload.file.checksum == file.checksum
    and upload.size - upload.received <= uploads.piece_size
}
