// The built server on surveys that are drawn at random, and filled until it refuses another photo.
// However the photos lie, and whichever are verified, no plan or advice may be slow.
import random
import ./crew { Link, verify }

const cell_count = 1_000_000

// Where the photos that are still to be sent were taken from.
type Cameras =
  | verified  // the viewpoints of the verified photos
  | few       // those, and as many others
  | own       // a new viewpoint each

data Shape {
  columns: Int,
  photo_width: Int,
  views: Int,
  verified: Int,  // how many photos are, each of nearly the whole area
  cameras: Cameras,
  do_sizes_fall: Bool,  // If so, each photo wins a tie with all those before it.
}

fn Shape.rows(self) -> Int { cell_count / @columns }

// Most draws give a cell as many viewpoints as it can have while it still needs another.
fn draw_shape(edit rng: random.Rng, cameras: Cameras) -> Shape {
  views = if rng.chance(0.75) { 8 } else { 2 + rng.below(6) }
  Shape {
    columns: [100, 250, 1_000][rng.below(3)],
    photo_width: 35 + rng.below(30),  // At 50, the limits on cells and on runs are both reached.
    views,
    verified: if rng.chance(0.75) { views - 1 } else { 1 + rng.below(views) },
    cameras,
    do_sizes_fall: rng.chance(0.5),
  }
}

fn outline(column: Int, row: Int, width: Int, height: Int) -> Text {
  (west, south) = (column * 100, row * 100)
  (east, north) = (west + width * 100, south + height * 100)
  "{west},{south} {east},{south} {east},{north} {west},{north}"
}

// Returns the name and the outline of each photo that's to be verified.
fn draw_first_photos(edit rng: random.Rng, shape: Shape) -> List<(Text, Text)> {
  List.filled_by(shape.verified, number => {
    ("all{number}", outline(0, 0, shape.columns - rng.below(2), shape.rows() - rng.below(2)))
  })
}

// The photos are tall, so that a few thousand reach the limits.
fn list_until_full(edit link: Link, edit rng: random.Rng, survey: Str, shape: Shape) {
  var count = shape.verified
  loop {
    viewpoint = match shape.cameras {
      :verified => rng.below(shape.verified)
      :few => rng.below(2 * shape.verified)
      :own => count
    }

    (name, size) = (count.zero_pad(5), if shape.do_sizes_fall { 30_000 - count } else { 1 })
    column = rng.below(shape.columns - shape.photo_width + 1)
    shown = outline(column, rng.below(11), shape.photo_width, shape.rows() - 10)
    file = "{name} {size} {crew.checksum(name)}"
    reply = link.ask("PHOTO {survey} {file} 90 {viewpoint * 10},0 {shown}")
    if reply == "ERR large" { break }
    verify(reply == "OK sharp", "{name} gets OK sharp, and not {reply}")
    count += 1
  }

  link.expect_reply("LISTED {survey} {count}", "OK")
}

fn main() {
  server = crew.start()
  var link = crew.sign_in("ann")
  for seed in 0..9 {
    var rng = random.new(seed)
    (survey, shape) = ("s{seed}", draw_shape(edit rng, Cameras.all[seed % 3]))
    Console.print("{survey} is {shape}")
    area = outline(0, 0, shape.columns, shape.rows())
    link.expect_reply("SURVEY {survey} 100 {shape.views} 50 5 {area}", "OK {cell_count}")
    link.upload_first_photos(survey, draw_first_photos(edit rng, shape))
    list_until_full(edit link, edit rng, survey, shape)

    // A margin can double a plan's work, so a plan without one only gets half the time.
    margin = 1 + rng.below(8)
    for timed in [
      link.time_three_tries_with_lost_and_retry("NEXT {survey}", crew.safe_time / 2),
      link.time_three_tries_with_lost_and_retry("NEXT {survey} {margin}"),
      link.time_three_tries("RISK {survey} {margin}"),
    ] {
      verify(not timed.reply.starts_with("ERR"), "{timed.request} doesn't get {timed.reply}")
    }
  }

  server.stop()
}
