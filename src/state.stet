// The stored data, and the changes to it. state_rules.stet has the rules that they all follow.
part state_limit, state_older, state_rules, state_spots, proofs/state_limit

import server/saved_state
import server/store
import ./archive { Verified }
import ./grid { Span }
import ./ground { Point }
import ./photos { Checksum, Description, Entry, File, FileName, Photo, Status }
import ./rejection { Rejection }
import ./spots { Spot, Viewpoint, are_near_one_point, is_within }
import ./surveys { Requirements, Sharpness, SpotRadius, SurveyId }
import ./uploads { Piece, Upload }

// These limit the time and the memory that planning takes. They're totals over a survey's photos.
const max_footprint_cells = 100_000_000
const max_footprint_spans = 2_000_000

// The part of a survey that changes.
pub data Progress {
  is_listed: Bool = false,
  file_count: Size = 0,
  footprint_cells: Size = 0,
  footprint_spans: Size = 0,
  revision: Size = 0,  // goes up whenever a plan that was made earlier could be wrong
  upload: Upload? = none,
  has_spots: Bool = false,  // whether `spots` has all of its spots (see state_older.stet)
}

data SavedPiece { bytes: List<u8> }

// Surveys are kept for good, so the tables are on disk.
pub type State {
  surveys: store.Table<SurveyId, Requirements, store.OnDisk> = store.Table(),
  progress: store.Table<SurveyId, Progress, store.OnDisk> = store.Table(),
  photos: store.Table<(SurveyId, Checksum), Photo, store.OnDisk> = store.Table(),
  files: store.Table<(SurveyId, Text), File, store.OnDisk> = store.Table(),
  spots: store.Table<SpotKey, Spot, store.OnDisk> = store.Table(),

  // The pieces of each survey's latest upload, by offset. They're here and not in a file of their
  // own so that neither a crash nor a second connection can put them out of step with `progress`.
  pieces: store.Table<(SurveyId, Int), SavedPiece, store.OnDisk> = store.Table(),
}

pub const database = saved_state.Database<State>.new()

// Whether every other survey, of this crew or another, is just as it was.
spec fn State.differs_only_in(self, was: State, id: SurveyId) -> Bool {
  (every key: SurveyId {
    key == id
      or (identical(@surveys.row(key), was.surveys.row(key))
        and identical(@progress.row(key), was.progress.row(key)))
  })
    and (every key: (SurveyId, Checksum) {
      key.0 == id or identical(@photos.row(key), was.photos.row(key))
    })
    and (every key: (SurveyId, Text) {
      key.0 == id or identical(@files.row(key), was.files.row(key))
    })
    and (every key: SpotKey {
      key.0 == id or identical(@spots.row(key), was.spots.row(key))
    })
    and (every key: (SurveyId, Int) {
      key.0 == id or identical(@pieces.row(key), was.pieces.row(key))
    })
}

// Other modules' claims read the rows through these.
pub spec fn State.saved_survey(self, id: SurveyId) -> Requirements? { @surveys.row(id) }
pub spec fn State.saved_progress(self, id: SurveyId) -> Progress? { @progress.row(id) }

pub spec fn State.saved_photo(self, id: SurveyId, checksum: Checksum) -> Photo? {
  @photos.row((id, checksum))
}

pub spec fn State.has_file(self, id: SurveyId, file: File) -> Bool {
  any key: (SurveyId, Text) { key.0 == id and @files.row(key) == file }
}

// ## Surveys

pub fn State.requirements(self, id: SurveyId) -> Requirements {
  @surveys.get(id) else fail Rejection.missing
}

pub fn State.progress_of(self, id: SurveyId) -> Progress {
  @progress.get(id) else fail Rejection.missing
}

// Repeating this does nothing, so a crew that missed the reply can send it again.
pub fn State.add_survey(edit self, id: SurveyId, requirements: Requirements) {
  claim @differs_only_in(old self, id) and identical(@files, old @files)
  claim if succeeds { @saved_survey(id) == requirements }
  claim if (old self).saved_survey(id) is none { never fails }

  if @surveys.get(id) is some(existing) {
    if existing != requirements { fail Rejection.conflict }
    return
  }

  @surveys.insert(id, requirements)
  @progress.insert(id, Progress { has_spots: true })
}

// ## Listing photos

// Names that differ only in case would be one file on some disks.
fn file_key(id: SurveyId, name: FileName) -> (SurveyId, Text) { (id, name.lower_ascii()) }

pub fn State.files_of(self, id: SurveyId) -> List<File> {
  claim if succeeds {
    every file: File { result.has(file) == @has_file(id, file) }
  }

  if not @surveys.has(id) { fail Rejection.missing }
  @files.all().under(id).values()
}

pub fn State.file(self, id: SurveyId, name: FileName) -> File {
  file = @files.get(file_key(id, name)) else fail Rejection.missing
  if file.name != name { fail Rejection.missing }
  file
}

pub fn State.photos_of(self, id: SurveyId) -> Map<Checksum, Photo> {
  claim every checksum, photo in result { @saved_photo(id, checksum) == photo }

  var found = Map<Checksum, Photo>()
  for row in @photos.all().under(id) { found[row.key().1] = row.value() }
  found
}

// Whether every file of this photo is corrupt or lost.
fn State.is_photo_gone(self, id: SurveyId, checksum: Checksum) -> Bool {
  claim result == every file: File {
    if @has_file(id, file) and file.checksum == checksum { file.status is :corrupt | :lost }
  }

  files = @files.all().under(id).values()
  files.all(file => file.checksum != checksum or file.status is :corrupt | :lost)
}

// Puts an entry on the list, as a new photo or a copy of one, unless it's a repeat. A copy or a
// repeat may correct its photo's size. `footprint` is the cells that are inside its outline.
//
// The first refusal that fits is given, of `conflict`, `large` and `ambiguous`, and nothing is
// written until none does.
pub fn State.add_file(edit self, id: SurveyId, entry: Entry, footprint: List<Span>) {
  claim @differs_only_in(old self, id)
  claim if fails { identical(self, old self) }
  claim if succeeds and (old self).has_sound_viewpoints() {
    @has_sound_viewpoints() and @has_right_viewpoints_since(old self)
  }

  claim every key: (SurveyId, Text) {
    if (old @files).row(key) is some(file) { @files.row(key) == file }
  }

  // **As listed.** The file is on the list, and a new photo has the details that came with it.
  claim if succeeds {
    @files.row(file_key(id, entry.name)) is some(file)
      and file.name == entry.name
      and file.checksum == entry.checksum
  }

  claim if succeeds and (old self).files.row(file_key(id, entry.name)) is none {
    @saved_photo(id, entry.checksum) is some(photo)
      and photo.description == entry.description
      and photo.footprint == ((old self).saved_photo(id, entry.checksum)?.footprint else footprint)
  }

  // **A corrected size.** A photo that was listed has the entry's details, and keeps its viewpoint
  // and its cells.
  claim if succeeds and (old self).saved_photo(id, entry.checksum) is some(was) {
    @saved_photo(id, entry.checksum) == Photo { ..was, description: entry.description }
  }

  // **Ambiguous.** That's said only of a new sharp photo for which no viewpoint would be right.
  claim if fails Rejection.ambiguous and (old self).has_sound_viewpoints() {
    (old self).saved_photo(id, entry.checksum) is none
      and @saved_survey(id) is some(saved)
      and entry.description.sharpness > saved.sharpness_limit
      and every viewpoint: Viewpoint {
        not (old self).is_right_viewpoint(id, entry.description.camera, viewpoint)
      }
  }

  namesake = @files.get(file_key(id, entry.name))
  original = @photos.get((id, entry.checksum))
  if namesake is some(file) and not is_repeat_of(entry, file) { fail Rejection.conflict }
  if original is some(photo) and not @can_describe(id, entry, photo) { fail Rejection.conflict }

  if namesake is none {
    if original is none { @add_new_photo(id, entry, footprint) } else { @add_copy(id, entry) }
  }

  if original is some(photo) { @correct_size(id, entry, photo) }
}

fn is_repeat_of(entry: Entry, file: File) -> Bool {
  entry.name == file.name and entry.checksum == file.checksum
}

// The same bytes can't have been taken in two places, or show two pieces of ground. Only the size
// may differ, and only once no file of the photo is left that has the old one.
fn State.can_describe(self, id: SurveyId, entry: Entry, photo: Photo) -> Bool {
  entry.description == photo.description
    or (entry.description == photo.description.with_size(entry.description.size)
      and @is_photo_gone(id, entry.checksum))
}

fn State.add_new_photo(edit self, id: SurveyId, entry: Entry, footprint: List<Span>) {
  claim if succeeds and (old self).has_sound_viewpoints() {
    @has_sound_viewpoints() and @has_right_viewpoints_since(old self)
  }

  before = @progress_of(id)
  progress = before.with_file(footprint)
  viewpoint = @assign_viewpoint(id, entry.description, Viewpoint(before.file_count))
  @photos.insert((id, entry.checksum), Photo {
    description: entry.description,
    viewpoint,
    footprint,
  })

  @save_file(id, entry, progress)
  prove every key: PhotoKey {
    key == (id, entry.checksum) or @sharp_photo(key) == (old self).sharp_photo(key)
  }

  prove if (old self).has_sound_viewpoints() { @has_right_viewpoints_since(old self) }
  prove if (old self).has_sound_viewpoints() { @are_spots_filed() }
}

// A photo's cells count toward the limits once, however many copies it has.
fn State.add_copy(edit self, id: SurveyId, entry: Entry) {
  @save_file(id, entry, @progress_of(id).with_file([]))
}

fn State.save_file(edit self, id: SurveyId, entry: Entry, progress: Progress) {
  @files.insert(file_key(id, entry.name), File { name: entry.name, checksum: entry.checksum })
  @progress.put(id, progress)
}

fn State.correct_size(edit self, id: SurveyId, entry: Entry, photo: Photo) {
  if entry.description.size == photo.description.size { return }
  corrected = photo.description.with_size(entry.description.size)
  @photos.put((id, entry.checksum), Photo { ..photo, description: corrected })
}

// Counts one more file, which adds this footprint. Fails if the survey would be too large.
fn Progress.with_file(self, footprint: [Span]) -> Progress {
  progress = Progress {
    ..self,
    is_listed: false,
    file_count: @file_count + 1,
    footprint_cells: @footprint_cells + grid.count_cells(footprint),
    footprint_spans: @footprint_spans + footprint.size,
    revision: @revision + 1,
  }

  if progress.is_over_limits() { fail Rejection.large }
  progress
}

fn Progress.is_over_limits(self) -> Bool {
  @file_count > photos.max_files
    or @footprint_cells > max_footprint_cells
    or @footprint_spans > max_footprint_spans
}

// The count shows that no line was lost or refused without the crew noticing.
pub fn State.finish_list(edit self, id: SurveyId, file_count: Size) {
  claim @differs_only_in(old self, id) and identical(@files, old @files)
  claim succeeds == ((old self).saved_progress(id)?.file_count == file_count)
  claim if succeeds { @saved_progress(id)?.is_listed == true }

  progress = @progress_of(id)
  if file_count != progress.file_count { fail Rejection.count }
  @progress.put(id, Progress { ..progress, is_listed: true })
}

// ## What becomes of a file

// Whether this file has this status now, and every other file is just as it was.
spec fn State.has_set_status(
  self,
  was: State,
  id: SurveyId,
  name: FileName,
  status: Status,
) -> Bool {
  @files.row(file_key(id, name)) is some(file)
    and file.name == name
    and file.status == status
    and every key: (SurveyId, Text) {
      key == file_key(id, name) or identical(@files.row(key), was.files.row(key))
    }
}

pub fn State.mark_lost(edit self, id: SurveyId, name: FileName) {
  claim @differs_only_in(old self, id)
  claim if succeeds { @has_set_status(old self, id, name, :lost) }

  @set_status(id, @file(id, name), :lost)
}

pub fn State.offer_again(edit self, id: SurveyId, name: FileName) {
  claim @differs_only_in(old self, id)
  claim if succeeds { @has_set_status(old self, id, name, :listed) }

  file = @file(id, name)
  if file.status is not :listed { @set_status(id, file, :listed) }
}

// This ends the file's upload, if it has one.
fn State.set_status(edit self, id: SurveyId, file: File, status: Status) {
  if file.status is :verified { fail Rejection.conflict }
  @files.put(file_key(id, file.name), File { ..file, status })
  var progress = @progress_of(id)
  progress.revision += 1
  if progress.upload?.file.name == file.name { progress.upload = none }
  @progress.put(id, progress)
}

// ## Uploads

pub fn State.has_pieces(self, id: SurveyId) -> Bool {
  not @pieces.all().under(id).limit(1).keys().is_empty()
}

// Removes some of the pieces of an upload that has ended. It's only some, because a change holds
// what it removes in memory, and other crews wait for it.
pub fn State.discard_old_pieces(edit self, id: SurveyId) {
  claim @differs_only_in(old self, id) and identical(@files, old @files)

  if @progress_of(id).upload is none { _ = @pieces.remove_range(:under(id), limit: 64) }
}

// The last upload's pieces have to be gone first. This does nothing if the survey has changed since
// the upload was planned.
pub fn State.start_upload(edit self, id: SurveyId, upload: Upload) {
  require upload.received == 0
  claim @differs_only_in(old self, id) and identical(@files, old @files)
  claim if (old self).saved_progress(id)?.revision == upload.planned_at {
    succeeds and @saved_progress(id)?.upload == upload
  }

  progress = @progress_of(id)
  if progress.revision != upload.planned_at { return }
  if progress.upload is not none { panic("a plan is only made between uploads") }
  @progress.put(id, Progress { ..progress, revision: progress.revision + 1, upload })
}

pub fn State.upload_wanting(self, id: SurveyId, piece: Piece) -> Upload {
  upload = @progress_of(id).upload else fail Rejection.unwanted
  if not upload.wants(piece) { fail Rejection.unwanted }
  upload
}

// Another connection may have moved an upload on since it was read.
fn State.check_is_current(self, id: SurveyId, upload: Upload) {
  if @progress_of(id).upload != upload { fail Rejection.unwanted }
}

// Adds the piece that `upload` wants, which isn't its last.
pub fn State.add_piece(edit self, id: SurveyId, upload: Upload, piece: Piece) {
  require upload.wants(piece)
  claim @differs_only_in(old self, id) and identical(@files, old @files)
  claim succeeds == ((old self).saved_progress(id)?.upload == upload)
  claim if succeeds { @pieces.row((id, piece.offset))?.bytes == piece.bytes }

  @check_is_current(id, upload)
  @pieces.insert((id, piece.offset), SavedPiece { bytes: piece.bytes })
  advanced = Upload { ..upload, received: upload.received + piece.bytes.size }
  @progress.put(id, Progress { ..@progress_of(id), upload: advanced })
}

pub fn State.piece_at(self, id: SurveyId, offset: Int) -> List<u8> {
  (@pieces.get((id, offset)) else panic("a piece is kept until its upload ends")).bytes
}

pub fn State.mark_verified(edit self, verified: Verified) {
  claim @differs_only_in(old self, verified.id)
  claim if succeeds {
    @has_set_status(old self, verified.id, verified.upload.file.name, :verified)
  }

  @end_upload(verified.id, verified.upload, :verified)
}

pub fn State.mark_corrupt(edit self, id: SurveyId, upload: Upload) {
  claim @differs_only_in(old self, id)
  claim if succeeds { @has_set_status(old self, id, upload.file.name, :corrupt) }

  @end_upload(id, upload, :corrupt)
}

fn State.end_upload(edit self, id: SurveyId, upload: Upload, status: Status) {
  require upload.is_at_last_piece()

  @check_is_current(id, upload)
  if @file(id, upload.file.name) != upload.file { panic("an upload ends when its file changes") }
  @set_status(id, upload.file, status)
}
