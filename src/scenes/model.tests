// A slow, plain model of one survey of the field, written from README.md and NOTES.md. Each method
// returns the reply that the server should give. It shares no code with the server.
import ./helpers { Sample }

const cells = [0, 1, 2, 3]
const radius = 200

pub data ModelFile { photo: Sample, status: Text = "listed" }

pub data ModelUpload { photo: Sample, received: Text = "" }

pub data Model {
  crew: Text,
  name: Text,
  views: Int,
  limit: Int,
  files: List<ModelFile> = [],  // in order of name
  is_listed: Bool = false,
  upload: ModelUpload? = none,
}

pub fn Model.line(self) -> Text { helpers.field_line(@name, @views, @limit) }

// Its photos are all taken along one line, so only `north` varies.
fn is_near(a: Sample, b: Sample) -> Bool { (a.north - b.north).abs() <= radius }

// Whether one of these photos is a duplicate of two that aren't duplicates of each other.
fn is_ambiguous(sharp: [Sample]) -> Bool {
  sharp.any(photo => {
    near = sharp.filter(other => is_near(other, photo))
    near.any(a => near.any(b => not is_near(a, b)))
  })
}

fn Model.photos_above(self, limit: Int) -> List<Sample> {
  @files.map(file => file.photo).filter(photo => photo.sharpness > limit)
}

pub fn Model.add(edit self, photo: Sample) -> Text {
  for file in @files {
    is_copy = file.photo.contents == photo.contents
    expected = Sample { ..file.photo, name: photo.name }
    is_gone = file.status is "corrupt" | "lost"
    corrected = Sample { ..expected, size_error: photo.size_error }
    if is_copy and photo != expected and not (is_gone and photo == corrected) {
      return "ERR conflict"
    }

    if file.photo.name == photo.name and not is_copy { return "ERR conflict" }
  }

  is_sharp = photo.sharpness > @limit
  if not @files.any(file => file.photo.name == photo.name) {
    if is_sharp and is_ambiguous(@photos_above(@limit) + [photo]) { return "ERR ambiguous" }
    @files.push(ModelFile { photo })
    @files.sort_by(file => file.photo.name[..])
    @is_listed = false
  }

  for edit file in @files {
    if file.photo.contents == photo.contents { file.photo.size_error = photo.size_error }
  }

  if is_sharp { "OK sharp" } else { "OK blurry" }
}

pub fn Model.lower_limit(edit self, limit: Int) -> Text {
  if limit > @limit { return "ERR conflict" }
  if is_ambiguous(@photos_above(limit)) { return "ERR ambiguous" }
  newly_sharp = @photos_above(limit).filter(photo => photo.sharpness <= @limit)
  @limit = limit
  "OK {Set.of(newly_sharp.map(photo => photo.contents)).size}"
}

pub fn Model.finish_list(edit self, count: Int) -> Text {
  if count != @files.size { return "ERR count" }
  @is_listed = true
  "OK"
}

pub fn Model.set_status(edit self, name: Str, status: Str) -> Text {
  edit file = @files.first_where(file => file.photo.name == name) else return "ERR missing"
  if file.status == "verified" { return "ERR conflict" }
  file.status = status
  if status != "listed" and @upload?.photo.name == name { @upload = none }
  "OK"
}

// How many more viewpoints a cell needs, if it has these files. This goes only by the distances
// between their cameras.
fn Model.shortfall(self, cell: Int, files: [ModelFile]) -> Int {
  showing =
    files.filter(it => it.photo.sharpness > @limit and it.photo.first <= cell <= it.photo.last)
  var apart = List<Sample>()
  for file in showing.sorted_by(it => it.photo.north) {
    if not apart.any(other => is_near(other, file.photo)) { apart.push(file.photo) }
  }

  max(@views - apart.size, 0)
}

pub fn Model.verified(self) -> List<ModelFile> { @files.filter(file => file.status == "verified") }

fn Model.gain(self, file: ModelFile) -> Int {
  cells.sum(cell => @shortfall(cell, @verified()) - @shortfall(cell, @verified() + [file]))
}

pub fn Model.next(edit self, margin: Int? = none) -> Text {
  if @upload is none {
    if not @is_listed { return "ERR listing" }
    useful = @files.filter(file => file.status == "listed" and @gain(file) > 0)
    at_risk = if margin is some(allowed) { @at_risk(allowed) } else { [] }
    best =
      useful.min_by(file => (-@cells_helped(file, at_risk), -@gain(file), file.photo.listed_size()))
    if best is some(file) { @upload = ModelUpload { photo: file.photo } }
  }

  upload = @upload else return "DONE {@verdict()}"
  offset = upload.received.size
  "SEND {upload.photo.name} {offset} {min(upload.photo.listed_size() - offset, 65_536)}"
}

// Takes the next piece of the upload from `sent`, which is the photo as the crew reads it now.
pub fn Model.receive(edit self, sent: Sample) -> Text {
  edit upload = @upload else return "ERR unwanted"
  upload.received += sent.sent_bytes()[upload.received.size..].first_bytes(65_536)
  if upload.received.size < sent.listed_size() { return "OK more" }

  status = if upload.received == upload.photo.contents { "verified" } else { "corrupt" }
  _ = @set_status(sent.name, status)
  "OK {status}"
}

fn Model.is_covered(self, cell: Int) -> Bool { @shortfall(cell, @verified()) == 0 }

fn Model.usable(self) -> List<ModelFile> {
  @files.filter(file => file.status == "verified" or file.status == "listed")
}

fn Model.is_hole(self, cell: Int) -> Bool { @shortfall(cell, @usable()) > 0 }

fn Model.verdict(self) -> Text {
  if cells.all(cell => @is_covered(cell)) { return "sufficient" }
  if cells.any(cell => @is_hole(cell)) { "refly" } else { "uploading" }
}

fn rectangles(word: Str, marked: [Int]) -> List<Text> {
  var lines = List<Text>(), west = 0
  for cell in marked {
    if not marked.has(cell - 1) { west = cell * 100 }
    if not marked.has(cell + 1) { lines.push("\n{word} {west},0 {cell * 100 + 100},100") }
  }

  lines
}

pub fn Model.report(self) -> Text {
  if not @is_listed { return "ERR listing" }

  var lines = rectangles("strip", cells.filter(cell => @is_hole(cell)))
  if @verdict() == "sufficient" { lines = @verified().map(file => "\nphoto {file.photo.name}") }

  (covered, holes) = (cells.count(cell => @is_covered(cell)), cells.count(cell => @is_hole(cell)))
  "OK {@verdict()} {covered} {cells.size - covered - holes} {holes} {lines.size}{lines.join("")}"
}

// Tries each choice of at most `margin` listed files, from `from` on.
fn Model.could_open(self, cell: Int, files: [ModelFile], margin: Int, from: Int = 0) -> Bool {
  if @shortfall(cell, files) > 0 { return true }
  for at in from..files.size {
    if margin == 0 or files[at].status != "listed" { continue }
    if @could_open(cell, files[..at] + files[at + 1..], margin - 1, at) { return true }
  }

  false
}

fn Model.at_risk(self, margin: Int) -> List<Int> {
  waiting = cells.filter(cell => not @is_covered(cell) and not @is_hole(cell))
  waiting.filter(cell => @could_open(cell, @usable(), margin))
}

fn Model.cells_helped(self, file: ModelFile, at_risk: [Int]) -> Int {
  if file.status != "listed" { return 0 }
  at_risk.count(cell => @shortfall(cell, @verified() + [file]) < @shortfall(cell, @verified()))
}

pub fn Model.risk(self, margin: Int) -> Text {
  if not @is_listed { return "ERR listing" }
  at_risk = @at_risk(margin)
  if at_risk.is_empty() {
    return "OK {if @verdict() == "refly" { "fly" } else { "leave" }} 0 0 0 0"
  }

  helpers = @files.filter(file => @cells_helped(file, at_risk) > 0)
  var photos = Map.of(helpers, file => (file.photo.contents, file.photo.listed_size()))
  if @upload is some(upload) { photos[upload.photo.contents] = upload.photo.listed_size() }
  bytes = photos.values().sum() - (@upload?.received.size else 0)
  lines = rectangles("watch", at_risk)
  "OK wait {at_risk.size} {photos.size} {bytes} {lines.size}{lines.join("")}"
}

pub fn Model.list_files(self) -> Text {
  "OK {@files.size}{@files.map(file => "\n{file.photo.name} {file.status}").join("")}"
}
