// A whole job on the built server: 3,000 photos of a square kilometer, with a gap, blurry photos,
// duplicates and corrupt files, a kill partway through, and a second flight. What the server
// reports is checked against a count that's made here.
import io
import random
import ./crew { Link, verify }

const cell = 500
const side = 200  // in cells
const views = 3
const survey = "SURVEY farm {cell} {views} 50 200 0,0 100000,0 100000,100000 0,100000"

// A photo's outline is a rectangle around its camera.
const half_width = 4_000
const half_length = 3_000

data Photo { name: Text, x: Int, y: Int, is_sharp: Bool = true, is_corrupt: Bool = false }

fn Photo.contents(self) -> Text { @name.repeat(100) }

fn Photo.line(self) -> Text {
  (west, east, south, north) =
    (@x - half_width, @x + half_width, @y - half_length, @y + half_length)
  file = "{@name} {@contents().size} {crew.checksum(@contents())}"
  outline = "{west},{south} {east},{south} {east},{north} {west},{north}"
  "PHOTO farm {file} {if @is_sharp { 80 } else { 20 }} {@x},{@y} {outline}"
}

fn first_flight() -> List<Photo> {
  var rng = random.new(7), photos = List<Photo>()
  for line in 0..43 {
    for step in 0..70 {
      if 20 <= line < 24 and 10 <= step < 40 { continue }  // The camera stopped here.
      photo = Photo {
        name: "L{line}-{step}.JPG",
        x: line * 2_500 - 2_500 + rng.below(400),
        y: step * 1_500 - 1_500 + rng.below(400),
        is_sharp: rng.below(10) > 0,
        is_corrupt: rng.below(10) == 0,
      }

      photos.push(photo)
      if rng.below(20) == 0 { photos.push(Photo { ..photo, name: "edited-{photo.name}" }) }
    }
  }

  photos
}

fn cells_under(x: Int, y: Int) -> List<(Int, Int)> {
  var cells = List<(Int, Int)>()
  for column in (x - half_width).ceil_div(cell)..(x + half_width).floor_div(cell) {
    for row in (y - half_length).ceil_div(cell)..(y + half_length).floor_div(cell) {
      cells.push((column, row))
    }
  }

  cells
}

// Returns the cells that these photos show from too few places.
fn short_cells(photos: [Photo]) -> Set<(Int, Int)> {
  var counts = Map<(Int, Int), Int>(), short = Set<(Int, Int)>()
  for (x, y) in Set.of(photos.map(photo => (photo.x, photo.y))) {
    for place in cells_under(x, y) { counts.increment(place) }
  }

  for column in 0..side {
    for row in 0..side {
      if (counts.get((column, row)) else 0) < views { short.add((column, row)) }
    }
  }

  short
}

// Returns the cells that would become short if one of these photos were lost.
fn thin_cells(photos: [Photo]) -> Set<(Int, Int)> {
  var cameras = Map<(Int, Int), List<(Int, Int)>>(), thin = Set<(Int, Int)>()
  for photo in photos {
    for place in cells_under(photo.x, photo.y) {
      cameras.get_or_insert(place, []).push((photo.x, photo.y))
    }
  }

  for (column, row), seen_from in cameras {
    if not (0 <= column < side and 0 <= row < side) or Set.of(seen_from).size != views { continue }
    if seen_from.any(camera => seen_from.count(other => other == camera) == 1) {
      thin.add((column, row))
    }
  }

  thin
}

fn cells_in(strips: [Text]) -> Set<(Int, Int)> {
  var cells = Set<(Int, Int)>()
  for strip in strips {
    [west, south, east, north] = strip.replace(",", " ").words().filter_map(word => word.to_int())
      else panic("not a strip: {strip}")
    for column in west / cell..east / cell {
      for row in south / cell..north / cell { cells.add((column, row)) }
    }
  }

  cells
}

fn list(edit link: Link, photos: [Photo]) {
  for photo in photos {
    link.expect_reply(photo.line(), if photo.is_sharp { "OK sharp" } else { "OK blurry" })
  }

  link.expect_reply("LISTED farm {photos.size}", "OK")
}

// Sends the photos that the server asks for, up to `limit` of them.
fn upload(edit link: Link, photos: [Photo], limit: Int) {
  for _ in 0..limit {
    request = link.ask("NEXT farm")
    ["SEND", name, "0", _] =
      request.words().list() else return verify(request.starts_with("DONE"), request)
    photo = photos.first_where(photo => photo.name == name) else panic("{name} wasn't listed")
    bytes = if photo.is_corrupt { photo.contents().replace("L", "?") } else { photo.contents() }
    reply = link.send_piece("farm", name, 0, bytes)
    verify(
      photo.is_sharp and reply == if photo.is_corrupt { "OK corrupt" } else { "OK verified" },
      reply,
    )
  }
}

fn verify_strips(edit link: Link, usable: [Photo]) {
  (summary, strips) = link.report("farm")
  verify(summary.starts_with("OK refly"), summary)
  verify(cells_in(strips) == short_cells(usable), "the strips are what the photos can't cover")
}

// Another crew has the same photos, none of them corrupt, and sends only those that decide whether
// it can leave.
fn leave_early(flown: [Photo]) {
  var link = crew.sign_in("bo"), photos = flown.map(photo => Photo { ..photo, is_corrupt: false })
  link.expect_reply(survey, "OK 40000")
  list(edit link, photos)
  link.time_three_tries("RISK farm 8", 100ms).expect_start("OK wait")
  link.time_three_tries_with_lost_and_retry("NEXT farm 8", 100ms).expect_start("SEND")

  (summary, watched) = link.ask_for_lines("RISK farm 1")
  [cells, files, bytes, _] =
    summary.words().filter_map(word => word.to_int()) else panic("{summary}")
  sharp = photos.filter(photo => photo.is_sharp)
  verify(cells_in(watched) == thin_cells(sharp), "the watched cells are those with none to spare")
  verify(cells_in(watched).size == cells, "the watched cells are counted")

  var sent = List<Photo>()
  while link.ask_for_lines("RISK farm 1").0 != "OK fly 0 0 0 0" {
    request = link.ask("NEXT farm 1")
    photo = photos.first_where(photo => request.starts_with("SEND {photo.name} 0"))
      else panic("{request}")
    verify(link.send_piece("farm", photo.name, 0, photo.contents()) == "OK verified", request)
    sent.push(photo)
  }

  verify(sent.size <= files and sent.sum(photo => photo.contents().size) <= bytes, summary)
  Console.print("{sent.size} photos decided that the crew could go")
}

// That crew then accepts its blurry photos, some of which are duplicates of each other.
fn accept_haze(photos: [Photo]) {
  var link = crew.sign_in("bo")
  lowered = link.time_once("LIMIT farm 19", 1s)
  lowered.expect_reply("OK {photos.count(photo => not photo.is_sharp)}")
  lowered.print()
  verify_strips(edit link, photos)
}

fn main() {
  var server = crew.start(), link = crew.sign_in("ann"), photos = first_flight()
  leave_early(photos)
  accept_haze(photos)
  link.expect_reply(survey, "OK 40000")
  list(edit link, photos)
  verify_strips(edit link, photos.filter(photo => photo.is_sharp))

  upload(edit link, photos, 300)
  server.kill()
  server = crew.start()
  link = crew.sign_in("ann")
  upload(edit link, photos, photos.size)
  link.expect_reply("NEXT farm", "DONE refly")
  verify_strips(edit link, photos.filter(photo => photo.is_sharp and not photo.is_corrupt))

  holes = cells_in(link.report("farm").1).keys()
  for (x, y) in Set.of(holes.map(((column, row)) => (column / 4 * 2_000, row / 4 * 2_000))) {
    for pass in 0..4 {
      photos.push(Photo { name: "again-{x}-{y}-{pass}", x: x + pass * 450, y })
    }
  }

  list(edit link, photos)
  upload(edit link, photos, photos.size)
  (summary, lines) = link.report("farm")
  verify(summary.starts_with("OK sufficient 40000 0 0"), summary)
  names = Set.of(lines)
  chosen = photos.filter(photo => names.has("photo {photo.name}"))
  verify(short_cells(chosen).is_empty(), "the set is sufficient")
  verify(chosen.size < photos.size / 2, "most photos didn't have to be sent")
  for photo in chosen {
    verify(io.read_text("data/photos/ann/farm/{photo.name}") == photo.contents(), "a photo is kept")
  }

  Console.print("{chosen.size} of {photos.size} photos were enough")
  server.stop()
}
