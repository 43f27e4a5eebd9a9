import sha256
import ./ground { Coordinate, Outline, Point }

const field = SurveyId { crew: "ann", name: "field" }
const triangle: Outline = [Point { x: 0, y: 0 }, Point { x: 9, y: 0 }, Point { x: 0, y: 9 }]

// Its spots have a radius of 5, and a sharp photo scores above 50.
fn state_with_field() -> State {
  var state = State {}
  state.add_survey(field, Requirements {
    cell_size: 1,
    views: 2,
    sharpness_limit: 50,
    spot_radius: 5,
    area: triangle,
  })

  state
}

// Lists a new photo, and returns its viewpoint.
fn State.add_sample(
  edit self,
  x: Coordinate,
  y: Coordinate,
  sharpness: Sharpness = 90,
  footprint: List<Span> = [],
) -> Viewpoint {
  name = "photo-{@progress_of(field).file_count}"
  checksum = sha256.sha256(name)
  description = Description { size: 1, sharpness, camera: Point { x, y }, outline: triangle }
  @add_file(field, Entry { name, checksum, description }, footprint)
  (@photos.get((field, checksum)) else panic("it was just added")).viewpoint
}

fn State.edit_progress(edit self, make_edit: fn(edit Progress)) {
  _ = @progress.update(field, it => make_edit(edit it))
}

// ## Viewpoints

test "a viewpoint reaches as far as the radius, and a line of photos doesn't stretch it" {
  var state = state_with_field()
  expect state.add_sample(0, 0) == 0
  expect state.add_sample(-3, -4) == 0
  expect state.add_sample(4, 4) == 2
  expect state.add_sample(-6, -8) fails :ambiguous
}

test "a photo from exactly the same place keeps its viewpoint when another is started nearby" {
  var state = state_with_field()
  expect state.add_sample(0, 0) == 0
  expect state.add_sample(-5, 0) == 0
  expect state.add_sample(-11, 0) == 2
  expect state.add_sample(-5, 0) == 0
}

test "a blurry photo doesn't tie two sharp ones together" {
  var state = state_with_field()
  _ = state.add_sample(0, 0, sharpness: 50)
  expect state.add_sample(-5, 0) != state.add_sample(5, 0)
}

type Nearby = Int where -12 <= it <= 12

fn is_near(a: Point, b: Point) -> Bool { (a.x - b.x).pow(2) + (a.y - b.y).pow(2) <= 25 }

// Saves photos as the older build did (see state_older.stet). Returns the sharp ones' spots.
fn State.add_old_samples(edit self, cameras: [(Point, Bool)]) -> List<Spot> {
  var firsts = List<Spot>(), sharp = List<Spot>()
  for number, (camera, is_sharp) in cameras {
    earlier = copy firsts.first_where(first => is_near(first.camera, camera))?.viewpoint
    spot = Spot { viewpoint: earlier else Viewpoint(number), camera }
    if is_sharp and earlier is none { firsts.push(spot) }
    if is_sharp { sharp.push(spot) }

    description = Description {
      size: 1,
      sharpness: if is_sharp { 51 } else { 50 },
      camera,
      outline: triangle,
    }

    @photos.insert((field, sha256.sha256("old-{number}")), Photo {
      description,
      viewpoint: spot.viewpoint,
      footprint: [],
    })
  }

  @progress.put(field, Progress { file_count: cameras.size })
  sharp
}

test "viewpoints and refusals agree with a search of every earlier photo, old or new" (
  older: List<(Nearby, Nearby, Bool)>,
  cameras: List<(Nearby, Nearby)>,
) {
  var state = state_with_field()
  var listed = state.add_old_samples(older.map(((x, y, is_sharp)) => (Point { x, y }, is_sharp)))
  state.restore_spots(field)
  for (x, y) in cameras {
    camera = Point { x, y }
    near = listed.filter(spot => is_near(spot.camera, camera))
    viewpoint = near.first()?.viewpoint else Viewpoint(state.progress_of(field).file_count)
    if near == listed.filter(spot => spot.viewpoint == viewpoint) {
      expect state.add_sample(x, y) == viewpoint
      listed.push(Spot { viewpoint, camera })
    } else {
      expect state.add_sample(x, y) fails :ambiguous
    }
  }
}

test "an older viewpoint's farthest photo is found, three radii away in any direction" {
  (at, (east, north)) = (each(0..15), each((1, 0), (-1, 0), (0, 1), (0, -1)))
  var state = state_with_field()
  _ = state.add_old_samples(
    [10, 15, 5].map(far => (Point { x: at + far * east, y: at + far * north }, true))
  )
  state.restore_spots(field)
  expect state.add_sample(at, at) fails :ambiguous
}

// The spot of each photo that scores above `limit`, by its checksum.
fn State.saved_spots(self, limit: Sharpness) -> Map<Checksum, Spot> {
  var found = Map<Checksum, Spot>()
  for checksum, photo in @photos_of(field) {
    if photo.description.sharpness > limit { found[checksum] = spot_of(photo) }
  }

  found
}

test "a photo that becomes sharp shares a viewpoint with its duplicates, old or new" {
  var state = state_with_field()
  _ = state.add_sample(0, 0)
  for x in [5, 20, 25, 40] { _ = state.add_sample(x, 0, sharpness: 45) }
  _ = state.add_sample(45, 0, sharpness: 40)
  expect state.lower_limit(field, 40) == 4

  sharp = state.saved_spots(40).values().sorted_by(spot => spot.camera.x)
  [a, b, c, d, e] = sharp.map(spot => spot.viewpoint) else panic("five photos are sharp")
  expect a == 0 and b == a and d == c and Set.of([a, c, e]).size == 3
  expect state.add_sample(22, 0) == c
  expect state.add_sample(26, 0) fails :ambiguous
}

// This doesn't go through the photos in order, as the code does. It looks for three of them where
// one belongs with both of the others, and those two don't belong together.
test "a lower limit is refused only if no viewpoints would be right, among old photos or new" (
  older: List<(Nearby, Nearby, Bool)>,
  newer: List<(Nearby, Nearby, Bool)>,
) {
  var state = state_with_field()
  _ = state.add_old_samples(
    older.first_items(6).map(((x, y, is_sharp)) => (Point { x, y }, is_sharp))
  )
  for (x, y, is_sharp) in newer.first_items(6) {
    state.restore_spots(field)
    _ = state.add_sample(x, y, sharpness: if is_sharp { 51 } else { 50 }) catch :ambiguous { 0 }
  }

  (was_sharp, listed) = (state.saved_spots(50), state.saved_spots(49))
  var together = Set<(Checksum, Checksum)>()
  for a, first in listed {
    for b, second in listed {
      is_one = if was_sharp.has(a) and was_sharp.has(b) {
        first.viewpoint == second.viewpoint
      } else {
        is_near(first.camera, second.camera)
      }

      if is_one { together.add((a, b)) }
    }
  }

  if together.any(((a, b)) => listed.any((c, _) => together.has((b, c)) != together.has((a, c)))) {
    expect state.lower_limit(field, 49) fails :ambiguous
    return
  }

  expect state.lower_limit(field, 49) == listed.size - was_sharp.size
  now = state.saved_spots(49)
  for a, first in now {
    for b, second in now {
      expect (first.viewpoint == second.viewpoint) == together.has((a, b))
    }
  }
}

test "an older build's blurry photo, which has its neighbor's viewpoint, is placed like any other" {
  var state = state_with_field()
  (far, result) = each((3, "shared"), (-3, "refused"))
  _ = state.add_old_samples(
    [(0, true), (5, true), (far, false)].map(((x, is_sharp)) => (Point { x, y: 0 }, is_sharp))
  )
  if result == "refused" {
    expect state.lower_limit(field, 49) fails :ambiguous
  } else {
    expect state.lower_limit(field, 49) == 1
    expect state.saved_spots(49).values().map(spot => spot.viewpoint) == [0, 0, 0]
  }
}

// ## Quotas

test "a photo that's both ambiguous and over a quota is too large" {
  var state = state_with_field()
  for x in [-5, 5] { _ = state.add_sample(x, 0) }
  state.edit_progress(it => { it.file_count = photos.max_files })
  expect state.add_sample(0, 0) fails :large
}

test "a survey's photos can fill its quota of cells, and no more" {
  var state = state_with_field()
  for _ in 0..100 {
    _ = state.add_sample(0, 0, footprint: [Span { start: 0, end: 1_000_000 }])
  }

  expect state.add_sample(0, 0, footprint: [Span { start: 0, end: 1 }]) fails :large
}

test "a survey's photos can fill its quota of spans, and no more" {
  var state = state_with_field()
  stripes = List.filled_by(500_000, i => Span { start: 2 * i, end: 2 * i + 1 })
  for _ in 0..4 { _ = state.add_sample(0, 0, footprint: stripes) }
  expect state.add_sample(0, 0, footprint: [Span { start: 0, end: 1 }]) fails :large
}

// ## Plans and uploads

test "a verdict on an earlier try at a file doesn't end a later one" {
  var state = state_with_field()
  _ = state.add_sample(0, 0)
  file = state.file(field, "photo-0")
  first = Upload { planned_at: state.progress_of(field).revision, file, size: 1 }
  state.start_upload(field, first)
  state.mark_lost(field, "photo-0")
  state.offer_again(field, "photo-0")
  state.start_upload(field, Upload { ..first, planned_at: state.progress_of(field).revision })
  expect state.mark_corrupt(field, first) fails :unwanted
}

type Meanwhile = nothing | listing | losing | finding | lowering

test "a plan starts only if no file, and not the limit, has changed since it was made" {
  var state = state_with_field()
  for x in [0, 9, 18] { _ = state.add_sample(x, 0) }
  state.mark_lost(field, "photo-2")
  state.finish_list(field, 3)
  file = state.file(field, "photo-0")
  planned = Upload { planned_at: state.progress_of(field).revision, file, size: 1 }

  meanwhile = each(Meanwhile.all)
  match meanwhile {
    :nothing => {}
    :listing => {
      _ = state.add_sample(27, 0)
      state.finish_list(field, 4)
    }
    :losing => state.mark_lost(field, "photo-1")
    :finding => state.offer_again(field, "photo-2")
    :lowering => _ = state.lower_limit(field, 40)
  }

  state.start_upload(field, planned)
  expect state.progress_of(field).upload == if meanwhile is :nothing { planned } else { none }
}

// ## The store's rules

// Returns the rule that this edit breaks, or "" if there's none.
fn State.rule_broken_by(self, make_edit: fn(edit State) fails Rejection) -> Text {
  var after = copy self, tx = saved_state.fake_tx("", Moment.epoch())
  make_edit(edit after)
  saved_state.run_rules(self, after, edit tx)
  if tx.broken_rule is some(rule) { rule.text() } else { "" }
}

fn State.set_received(edit self, received: Size) {
  @edit_progress(it => {
    it.upload = it.upload.map(upload => Upload { ..upload, received })
  })
}

fn State.judge(edit self, name: FileName, status: Status) {
  @set_status(field, @file(field, name), status)
}

const last_piece = 131_072

// The survey has two sharp photos, and the server has the first `received` bytes of "photo-0",
// whose third piece is its last.
fn uploading(received: Size) -> State {
  var state = state_with_field()
  for x in [0, 9] { _ = state.add_sample(x, 0) }
  file = state.file(field, "photo-0")
  state.start_upload(field, Upload { planned_at: 2, file, size: 131_073 })
  state.set_received(received)
  for offset in 0..received by 65_536 {
    state.pieces.put((field, offset), SavedPiece { bytes: List.filled(65_536, u8(0)) })
  }

  state
}

test "the rules refuse a change to requirements, a photo or a verified file" {
  var before = state_with_field()
  _ = before.add_sample(0, 0)
  file = before.file(field, "photo-0")
  before.judge("photo-0", :verified)

  expect before.rule_broken_by(state => { _ = state.add_sample(9, 9) }) == ""
  expect before.rule_broken_by(state => {
    _ = state.surveys.update(field, it => { it.views = 3 })
  }) == "a survey's requirements change only by a lower limit"

  expect before.rule_broken_by(state => state.photos.remove((field, file.checksum)))
    == "a photo changes only its size, or its viewpoint as it becomes sharp"
  expect before.rule_broken_by(state => {
    state.files.put((field, file.name), File { ..file, status: :lost })
  }) == "a verified file stays verified"
}

test "the rules let only the last piece of its own upload make a file verified or corrupt" {
  status = each(Status.verified, :corrupt)
  too_soon = "only its last piece makes a file verified or corrupt"
  expect uploading(last_piece).rule_broken_by(state => state.judge("photo-0", status)) == ""
  expect uploading(65_536).rule_broken_by(state => state.judge("photo-0", status)) == too_soon
  expect uploading(last_piece).rule_broken_by(state => state.judge("photo-1", status)) == too_soon
}

test "the rules refuse to move a spot, or to remove, swap or invent a file" {
  expect uploading(0).rule_broken_by(state => state.spots.remove((field, 0, 0, 0, 0)))
    == "a spot never changes"

  as_listed = "a file starts as listed, and keeps its name and checksum"
  expect uploading(0).rule_broken_by(state => state.files.remove((field, "photo-1"))) == as_listed
  expect uploading(0).rule_broken_by(state => {
    state.files.put((field, "photo-1"), File { name: "photo-1", checksum: [0; 32] })
  }) == as_listed

  expect uploading(0).rule_broken_by(state => {
    state.files.put((field, "new"), File { name: "new", checksum: [0; 32], status: :verified })
  }) == as_listed
}

test "the rules refuse a change to the files that a plan or a report wouldn't notice" {
  expect uploading(0).rule_broken_by(state => { _ = state.add_sample(18, 0) }) == ""
  expect uploading(0).rule_broken_by(state => {
    _ = state.add_sample(18, 0)
    state.finish_list(field, 3)
  }) == "a new file makes the list incomplete"

  expect uploading(0).rule_broken_by(state => {
    state.mark_lost(field, "photo-1")
    state.edit_progress(it => { it.revision -= 1 })
  }) == "a change to a file puts earlier plans out of date"

  expect uploading(0).rule_broken_by(state => state.edit_progress(it => { it.revision -= 1 }))
    == "an upload starts only from a plan that's up to date"
}

test "the rules let only the limit change, and only downward, and not behind a plan's back" {
  expect uploading(65_536).rule_broken_by(state => { _ = state.lower_limit(field, 40) }) == ""
  expect uploading(0).rule_broken_by(state => {
    _ = state.lower_limit(field, 40)
    _ = state.surveys.update(field, it => {
      if each(true, false) { it.sharpness_limit = 51 } else { it.spot_radius = 6 }
    })
  }) == "a survey's requirements change only by a lower limit"

  expect uploading(0).rule_broken_by(state => {
    _ = state.surveys.update(field, it => { it.sharpness_limit = 40 })
  }) == "a new limit puts earlier plans out of date"
}

test "the rules let a photo's viewpoint change as it becomes sharp, but not its score or cells" {
  var before = state_with_field()
  for score in [51, 50, 40] { _ = before.add_sample(0, 0, sharpness: score) }
  (name, part) = (each("photo-0", "photo-1", "photo-2"), each("viewpoint", "score", "cells"))
  broken = before.rule_broken_by(state => {
    _ = state.lower_limit(field, 40)
    _ = state.photos.update((field, sha256.sha256(name)), photo => match part {
      "viewpoint" => photo.viewpoint = 9
      "score" => photo.description.sharpness = 99
      else => photo.footprint = [Span { start: 0, end: 1 }]
    })
  })

  is_fair = name == "photo-1" and part == "viewpoint"
  expect broken
    == if is_fair {
      ""
    } else {
      "a photo changes only its size, or its viewpoint as it becomes sharp"
    }
}

test "the rules let a photo's size change only if none of its files is listed or verified" {
  var before = state_with_field()
  for x in [0, 9] { _ = before.add_sample(x, 0) }
  (checksum, status) = (sha256.sha256("photo-0"), each(Status.all))
  before.mark_lost(field, "photo-0")
  before.files.insert((field, "spare"), File { name: "spare", checksum, status })
  broken = before.rule_broken_by(state => {
    _ = state.photos.update((field, checksum), photo => { photo.description.size = 2 })
  })

  expect broken == match status {
    :corrupt | :lost => ""
    :listed | :verified => "a photo keeps its size while a file of it is listed or verified"
  }
}

test "the rules refuse an upload from an old plan" {
  var before = state_with_field()
  _ = before.add_sample(0, 0)
  planned_at = each(0, 1)
  upload = Upload { planned_at, file: before.file(field, "photo-0"), size: 1 }
  broken = before.rule_broken_by(state => {
    state.progress.put(field, Progress { ..state.progress_of(field), revision: 2, upload })
  })

  expect broken
    == if planned_at == 1 { "" } else { "an upload starts only from a plan that's up to date" }
}

test "the rules refuse to lose a confirmed piece, or to confirm one that isn't saved" {
  expect uploading(65_536)
      .rule_broken_by(state => state.mark_lost(field, each("photo-0", "photo-1")))
    == ""
  expect uploading(65_536).rule_broken_by(state => state.pieces.remove((field, 0)))
    == "a piece is kept until its upload has ended"

  forward = "an upload only goes forward, until its own file ends it"
  expect uploading(65_536).rule_broken_by(state => state.set_received(each(0, 131_072))) == forward
  expect uploading(65_536).rule_broken_by(state => state.edit_progress(it => { it.upload = none }))
    == forward
}
