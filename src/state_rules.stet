// The rules that every change to the stored data has to follow. They're proved for every command,
// including any that's added later. They also run after each change, and nothing is saved if one is
// broken.
part of state

pub State is saved_state.Stored {
  fn rules(before: State, after: State, edit tx: saved_state.Tx) {
    // **What a crew listed.**
    requirements_are_kept =
      after.surveys.all_changes(before.surveys, (_, was, now) => is_same_survey(was, now))
    kept_requirements =
      tx.keeps_rule("a survey's requirements change only by a lower limit", requirements_are_kept)
    proved require kept_requirements

    photos_are_kept = after.photos.all_changes(before.photos, (key, was, now) => {
      photo = was else return true
      now is some(later)
        and later.description == photo.description.with_size(later.description.size)
        and later.footprint == photo.footprint
        and (later.viewpoint == photo.viewpoint
          or (not before.is_sharp_in(key.0, photo) and after.is_sharp_in(key.0, photo)))
    })

    kept_photos = tx.keeps_rule(
      "a photo changes only its size, or its viewpoint as it becomes sharp",
      photos_are_kept,
    )
    proved require kept_photos

    sizes_are_kept = after.photos.all_changes(before.photos, (key, was, now) => {
      photo = was else return true
      now?.description.size == photo.description.size or before.is_photo_gone(key.0, key.1)
    })

    kept_sizes = tx.keeps_rule(
      "a photo keeps its size while a file of it is listed or verified",
      sizes_are_kept,
    )
    proved require kept_sizes

    spots_are_fixed = after.spots.all_old_rows(before.spots, _ => false)
    kept_spots = tx.keeps_rule("a spot never changes", spots_are_fixed)
    proved require kept_spots

    // **What becomes of a file.**
    verified_is_final = after.files.all_old_rows(before.files, file => file.status is not :verified)
    kept_verified = tx.keeps_rule("a verified file stays verified", verified_is_final)
    proved require kept_verified

    files_are_kept = after.files.all_changes(before.files, (_, was, now) => is_same_file(was, now))
    kept_files =
      tx.keeps_rule("a file starts as listed, and keeps its name and checksum", files_are_kept)
    proved require kept_files

    judged_when_whole = after.files.all_changes(before.files, (key, _, now) => {
      if now is some(file) and file.status is :verified | :corrupt {
        before.is_at_last_piece_of(key.0, file)
      } else {
        true
      }
    })

    kept_judged =
      tx.keeps_rule("only its last piece makes a file verified or corrupt", judged_when_whole)
    proved require kept_judged

    // **Plans.** One is made on a snapshot, while other connections go on making changes.
    list_is_reopened = after.files.all_changes(before.files, (key, was, _) => {
      was is not none or after.progress.get(key.0)?.is_listed == false
    })

    kept_reopened = tx.keeps_rule("a new file makes the list incomplete", list_is_reopened)
    proved require kept_reopened

    plans_expire = after.files.all_changes(before.files, (key, _, _) => {
      has_higher_revision(before.progress.get(key.0), after.progress.get(key.0))
    })

    kept_expiry = tx.keeps_rule("a change to a file puts earlier plans out of date", plans_expire)
    proved require kept_expiry

    limits_expire_plans = after.surveys.all_changes(before.surveys, (id, was, _) => {
      was is none or has_higher_revision(before.progress.get(id), after.progress.get(id))
    })

    kept_limits = tx.keeps_rule("a new limit puts earlier plans out of date", limits_expire_plans)
    proved require kept_limits

    plans_are_fresh =
      after.progress.all_changes(before.progress, (_, was, now) => follows_plan(was, now))
    kept_fresh =
      tx.keeps_rule("an upload starts only from a plan that's up to date", plans_are_fresh)
    proved require kept_fresh

    // **Confirmed pieces.**
    uploads_go_on = after.progress.all_changes(before.progress, (id, was, now) => {
      upload = was?.upload else return true
      if now?.upload is some(later) {
        later == upload or after.has_next_piece(id, upload, later)
      } else {
        not (before.is_waiting_for(id, upload.file) and after.is_waiting_for(id, upload.file))
      }
    })

    kept_uploads =
      tx.keeps_rule("an upload only goes forward, until its own file ends it", uploads_go_on)
    proved require kept_uploads

    pieces_are_kept = after.pieces.all_changes(before.pieces, (key, was, _) => {
      was is none or before.progress.get(key.0)?.upload is none
    })

    kept_pieces = tx.keeps_rule("a piece is kept until its upload has ended", pieces_are_kept)
    proved require kept_pieces

    // **Viewpoints.** These are about rows that a change doesn't touch, so they're proved and never
    // run.
    if not tx.skips_proof {
      proved require after.keeps_photos_of(before)
      proved require if before.has_sound_viewpoints() { after.has_sound_viewpoints() }
      proved require if before.has_sound_viewpoints() { after.has_right_viewpoints_since(before) }
    }
  }
}

fn is_same_survey(was: Requirements?, now: Requirements?) -> Bool {
  earlier = was else return true
  later = now else return false
  later.sharpness_limit <= earlier.sharpness_limit
    and later == Requirements { ..earlier, sharpness_limit: later.sharpness_limit }
}

fn State.is_sharp_in(self, id: SurveyId, photo: Photo) -> Bool {
  @surveys.get(id) is some(saved) and photo.description.sharpness > saved.sharpness_limit
}

fn is_same_file(was: File?, now: File?) -> Bool {
  file = now else return false
  earlier = was else return file.status is :listed
  file.name == earlier.name and file.checksum == earlier.checksum
}

fn State.is_at_last_piece_of(self, id: SurveyId, file: File) -> Bool {
  upload = @progress.get(id)?.upload else return false
  upload.file.name == file.name
    and upload.file.checksum == file.checksum
    and upload.size - upload.received <= uploads.piece_size
}

fn has_higher_revision(was: Progress?, now: Progress?) -> Bool {
  was is some(earlier) and now is some(later) and later.revision > earlier.revision
}

// A revision never comes round again, and two uploads never start from the same one.
fn follows_plan(was: Progress?, now: Progress?) -> Bool {
  later = now else return false
  earlier = was else return later.upload is none
  if earlier.upload is none and later.upload is some(upload) {
    upload.planned_at == earlier.revision
      and upload.received == 0
      and later.revision > earlier.revision
  } else {
    later.revision >= earlier.revision
  }
}

// Whether `later` is `upload` with one more piece, which is saved here.
fn State.has_next_piece(self, id: SurveyId, upload: Upload, later: Upload) -> Bool {
  piece = @pieces.get((id, upload.received)) else return false
  later.planned_at == upload.planned_at
    and later.file == upload.file
    and later.size == upload.size
    and later.received == upload.received + piece.bytes.size
}

fn State.is_waiting_for(self, id: SurveyId, file: File) -> Bool {
  @files.get(file_key(id, file.name))?.status == :listed
}
