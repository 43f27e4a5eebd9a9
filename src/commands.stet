// Carries out a crew's commands. Each returns its reply, once what it changed is on disk.
import cores
import server/rules
import server/saved_state
import server/store
import ./advice
import ./archive
import ./grid
import ./ground
import ./photos { Entry }
import ./planner
import ./protocol { Command }
import ./rejection { Rejection }
import ./report
import ./risk { Margin }
import ./snapshots
import ./state { State, database }
import ./surveys { Requirements, SurveyId }
import ./uploads { Piece, Upload }

// `body` is the bytes that came after the command's line.
pub fn run(photo_folder: Path, id: SurveyId, command: Command, take body: List<u8>) -> Text {
  // **Our own survey.** Each change is to the survey that was named, with what the crew sent.
  claim before State.add_survey(_, named, saved) {
    named == id and command is :survey(sent) and saved == sent
  }

  claim before State.add_file(_, named, saved, _) {
    named == id and command is :photo(sent) and saved == sent
  }

  claim before State.restore_spots(_, named) { named == id }
  claim before State.finish_list(_, named, count) { named == id and command == :listed(count) }
  claim before State.lower_limit(_, named, limit) { named == id and command == :limit(limit) }
  claim before State.mark_lost(_, named, name) { named == id and command == :lost(name) }
  claim before State.offer_again(_, named, name) { named == id and command == :retry(name) }
  claim before State.discard_old_pieces(_, named) { named == id }
  claim before State.start_upload(_, named, _) { named == id }
  claim before State.add_piece(_, named, _, _) { named == id }
  claim before State.mark_verified(_, verified) { verified.id == id }
  claim before State.mark_corrupt(_, named, _) { named == id }
  claim before archive.save(folder, _, named, _, _) { folder == photo_folder and named == id }

  // **Our own margin.**
  claim before request_next(named, margin) { named == id and command == :next(margin) }
  claim before give_advice(named, margin) { named == id and command == :risk(margin) }

  // **Verified or corrupt.** Only the check of a whole file decides that.
  claim before State.set_status(_, named, file, status) {
    if status is :verified | :corrupt {
      any archive.save(_, _, checked, upload, _) returned outcome {
        checked == named and upload.file == file and (outcome is none) == (status is :corrupt)
      }
    }
  }

  match command {
    :survey(requirements) => add_survey(id, requirements)
    :photo(entry) => add_photo(id, entry)
    :listed(count) => {
      change((state, _) => state.finish_list(id, count))
      "OK"
    }
    :limit(limit) => {
      count = change((state, _) => state.lower_limit(id, limit))
      "OK {count}"
    }
    :next(margin) => request_next(id, margin)
    :piece(header) => add_piece(photo_folder, id, header.check(body) else fail Rejection.damaged)
    :lost(name) => {
      change((state, _) => state.mark_lost(id, name))
      "OK"
    }
    :retry(name) => {
      change((state, _) => state.offer_again(id, name))
      "OK"
    }
    :files => list_files(id)
    :report => make_report(id)
    :risk(margin) => give_advice(id, margin)
  }
}

// Makes one change, and returns once it's on disk. The store has no caller to check, since `talk`
// has signed the crew in.
inline fn change<T: Copy + Owned, E: Copy + Owned>(make: saved_state.Edit<State, T, E>) -> T {
  database.change(rules.no_caller(), make)
}

// Returns about the most bytes that a plan, a report or advice for this survey takes.
pub fn planning_memory(id: SurveyId) -> Int {
  store.read_state(database.state(), state => {
    progress = state.progress_of(id)
    cells = grid.of(state.requirements(id)).cell_count()
    80 * cells + 32 * progress.footprint_spans + 1_000 * progress.file_count
  })
}

fn add_survey(id: SurveyId, requirements: Requirements) -> Text {
  if not ground.is_simple(requirements.area) { fail Rejection.outline }
  layout = grid.around(requirements.area, requirements.cell_size) else fail Rejection.large
  area = cores.compute(() => layout.cells(:overlapping, requirements.area)) else fail NoAnswer {}
  change((state, _) => state.add_survey(id, requirements))
  "OK {grid.count_cells(area)}"
}

fn add_photo(id: SurveyId, entry: Entry) -> Text {
  // A photo counts only for the cells that it shows whole.
  claim before State.add_file(_, named, listed, footprint) {
    named == id
      and listed == entry
      and any State.requirements(_, asked) returned saved {
        asked == id and any grid.Grid.cells(layout, fit, outline) returned cells {
          layout == grid.of(saved)
            and fit is :inside
            and outline == entry.description.outline
            and footprint == cells
        }
      }
  }

  requirements = store.read_state(database.state(), state => state.requirements(id))
  if not ground.is_simple(entry.description.outline) { fail Rejection.outline }
  footprint = cores.compute(() => grid.of(requirements).cells(:inside, entry.description.outline))
    else fail NoAnswer {}

  restore_older_spots(id)

  // The limit is read again, since it may have been lowered meanwhile.
  limit = change((state, _) => {
    state.add_file(id, entry, footprint)
    state.requirements(id).sharpness_limit
  })

  is_sharp = photos.is_sharp(entry.description.sharpness, limit)
  if is_sharp { "OK sharp" } else { "OK blurry" }
}

// Only a survey from the older build needs this (see state_older.stet). It's a change of its own,
// or each ambiguous photo would undo it and the next repeat it.
fn restore_older_spots(id: SurveyId) {
  if store.read_state(database.state(), state => state.lacks_spots(id)) {
    change((state, _) => state.restore_spots(id))
  }
}

// Planning is too slow to hold up other crews' changes for, so it works on a snapshot, and starts
// again if the survey changed meanwhile. That's rare, since `NEXT` holds the survey's lock.
fn request_next(id: SurveyId, margin: Margin?) -> Text {
  claim before State.discard_old_pieces(_, named) { named == id }

  // An upload is the planner's choice, and has the revision of the state that it was chosen in.
  claim before State.start_upload(_, named, upload) {
    named == id and any snapshots.read(_, asked) returned snapshot {
      asked == id
        and snapshot.revision == upload.planned_at
        and any planner.choose(coverage, allowed) returned some(at) {
          identical(coverage, snapshot.coverage)
            and allowed == margin
            and snapshot.files.get(at) == upload.file
            and coverage.shots.get(at)?.size == upload.size
        }
    }
  }

  // **Done.** A crew is told that only once the planner has stopped, and with a report's verdict.
  claim if succeeds {
    (any Upload.request(_) returned request { request == result })
      or any snapshots.read(_, asked) returned snapshot {
        asked == id
          and (any planner.choose(coverage, _) returned none {
            identical(coverage, snapshot.coverage)
          })
          and any report.verdict_of(coverage) returned verdict {
            identical(coverage, snapshot.coverage) and result == "DONE {verdict.name}"
          }
      }
  }

  loop {
    saved = database.state()
    progress = store.read_state(saved, state => state.progress_of(id))
    if progress.upload is some(upload) { return upload.request() }
    if store.read_state(saved, state => state.has_pieces(id)) {
      change((state, tx) => {
        tx.allow_when_full()
        state.discard_old_pieces(id)
      })

      continue
    }

    snapshot = store.read_state(saved, state => snapshots.read(state, id))
    choice = cores.compute(() => planner.choose(snapshot.coverage, margin)) else fail NoAnswer {}
    at = choice else {
      verdict = cores.compute(() => report.verdict_of(snapshot.coverage)) else fail NoAnswer {}
      return "DONE {verdict.name}"
    }

    planned = Upload {
      planned_at: snapshot.revision,
      file: snapshot.files[at],
      size: snapshot.coverage.shots[at].size,
    }

    change((state, _) => state.start_upload(id, planned))
  }
}

fn add_piece(photo_folder: Path, id: SurveyId, piece: Piece) -> Text {
  saved = database.state()
  upload = store.read_state(saved, state => state.upload_wanting(id, piece))
  if not upload.is_at_last_piece() {
    change((state, _) => state.add_piece(id, upload, piece))
    return "OK more"
  }

  // The file is saved first. After a crash between the two, the last piece is asked for again.
  verified = archive.save(photo_folder, saved, id, upload, piece) else {
    change((state, _) => state.mark_corrupt(id, upload))
    return "OK corrupt"
  }

  change((state, _) => state.mark_verified(verified))
  "OK verified"
}

fn list_files(id: SurveyId) -> Text {
  files = store.read_state(database.state(), state => state.files_of(id))
  var reply = "OK {files.size}"
  for file in files { reply.add("\n{file.name} {file.status.name}") }
  reply
}

fn make_report(id: SurveyId) -> Text {
  claim if succeeds {
    any snapshots.read(_, asked) returned snapshot {
      asked == id and any report.reply(about) returned reply {
        identical(about, snapshot) and reply == result
      }
    }
  }

  snapshot = store.read_state(database.state(), state => snapshots.read(state, id))
  cores.compute(() => report.reply(snapshot)) else fail NoAnswer {}
}

fn give_advice(id: SurveyId, margin: Margin) -> Text {
  claim saved_state.Database.change never called
  claim if succeeds {
    any snapshots.read(_, asked) returned snapshot {
      asked == id and any advice.reply(about, allowed) returned reply {
        identical(about, snapshot) and allowed == margin and reply == result
      }
    }
  }

  snapshot = store.read_state(database.state(), state => snapshots.read(state, id))
  cores.compute(() => advice.reply(snapshot, margin)) else fail NoAnswer {}
}
