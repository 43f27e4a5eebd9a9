// The built server with the most that one LIMIT can have to compare and to save. A survey has as
// many photos as it may list, each with the longest outline and its share of the runs of cells.
// They're all blurry, and each is from its own point of one viewpoint.
import ./crew { verify }

// Numbers this far from zero take the most room, as do those of cells away from the south side.
const origin = -999_000_000

fn point(x: Int, y: Int) -> Text { "{origin + x},{origin + y}" }

// It has 50 columns and 100 rows, and 200 corners.
fn outline(number: Int) -> Text {
  (west, south) = (number % 20 * 5_000, (1 + number / 20 % 9) * 10_000)
  (east, north) = (west + 5_000, south + 10_000)
  south_side = List.filled_by(197, i => point(west + i * 25, south)).join(" ")
  "{south_side} {point(east, south)} {point(east, north)} {point(west, north)}"
}

fn main() {
  var server = crew.start(), link = crew.sign_in(crew.longest_name)
  survey = crew.longest_name
  area = "{point(0, 0)} {point(100_000, 0)} {point(100_000, 100_000)} {point(0, 100_000)}"
  link.expect_reply("SURVEY {survey} 100 2 50 200 {area}", "OK 1000000")
  for number in 0..20_000 {
    (file, camera) =
      ("{number} 200000000 {crew.checksum("{number}")}", point(number % 141, number / 141))
    link.expect_reply("PHOTO {survey} {file} 45 {camera} {outline(number)}", "OK blurry")
  }

  link.expect_reply("LISTED {survey} 20000", "OK")
  lowered = link.time_once("LIMIT {survey} 40", 20s)
  lowered.expect_reply("OK 20000")
  lowered.print()

  server.kill()
  server = crew.start()
  link = crew.sign_in(crew.longest_name)
  link.expect_reply("LIMIT {survey} 41", "ERR conflict")
  link.expect_reply("LIMIT {survey} 40", "OK 0")
  verify(link.report(survey).0 == "OK refly 0 0 1000000 1", "the photos are one viewpoint")
  server.stop()
}
