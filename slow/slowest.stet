// The built server on the slowest survey that's known, which README.md's times are from. It's at
// nearly every limit, has long outlines to read from the disk, and has no two cells at risk side by
// side. Run it by itself, since the scripts in test/ share the machine and slow each other down.
//
//     stet build && stet build slow/slowest.stet
//     PROGRAM=$PWD/tmp/main PORT=7001 env -C "$(mktemp -d)" $PWD/tmp/slowest
import random
import /test/crew { Link }

// The grid has 100 columns and 10,000 rows, where numbers take the most room.
const cell = 1_000
const width = 100 * cell
const height = 10_000 * cell
const origin = -999_000_000

fn point(x: Int, y: Int) -> Text { "{origin + x},{origin + y}" }

// Nearly all of its 200 edges cross every row.
fn zigzag() -> Text {
  teeth = List.filled_by(198, i => point(i * cell / 2, if i % 2 == 0 { height } else { cell / 2 }))
  "{teeth.join(" ")} {point(width, 0)} {point(0, 0)}"
}

// It has one cell in each of 100 rows, and 200 corners.
fn diagonal(south: Int) -> Text {
  (south_side, north) = (List.filled_by(197, i => point(i * 10 - cell, south)), south + width)
  "{south_side.join(" ")} {point(cell, south)} {point(width + cell, north)} {point(width - cell, north)}"
}

// It has 63 columns and 98 rows, and 200 corners.
fn block(edit rng: random.Rng) -> Text {
  (west, south) = (rng.below(37) * cell, rng.below(9_900) * cell)
  (east, north) = (west + 63 * cell, south + 98 * cell)
  south_side = List.filled_by(197, i => point(west + i * 300, south - rng.below(900)))
  "{south_side.join(" ")} {point(east, south)} {point(east, north)} {point(west, north)}"
}

// It's as long as a name can be, and is also the file's contents.
fn file_name(number: Int) -> Text { crew.checksum("{number}").pad_start(100, 'x') }

fn list(edit link: Link, number: Int, viewpoint: Int, outline: Str) {
  name = file_name(number)
  link.expect_reply(
    "PHOTO s {name} 100 {crew.checksum(name)} 90 {viewpoint * 10},0 {outline}",
    "OK sharp",
  )
}

fn main() {
  server = crew.start()
  var link = crew.sign_in("ann"), rng = random.new(1)
  link.expect_reply("SURVEY s {cell} 8 50 5 {zigzag()}", "OK 990001")
  whole = "{point(0, 0)} {point(width, 0)} {point(width, height)} {point(0, height)}"
  link.upload_first_photos("s", List.filled_by(7, number => (file_name(number), whole)))

  // The diagonals give every other cell its eighth viewpoint, and the blocks add nothing.
  for number in 7..4_957 {
    list(edit link, number, number, diagonal(2 * (number - 7) * cell))
  }

  for number in 4_957..19_939 { list(edit link, number, number % 7, block(edit rng)) }
  link.expect_reply("LISTED s 19939", "OK")

  for request in ["NEXT s", "NEXT s 8"] {
    link.time_three_tries_with_lost_and_retry(request, crew.promised_time).expect_start("SEND")
  }

  // Each cell is watched alone.
  advice = link.time_three_tries("RISK s 8", crew.promised_time)
  advice.expect_start("OK wait 490050 4950 495000 490050\n")
  server.stop()
}
