// The built server at its limits: the most cells, files and photographed cells, and the largest
// file.
import io
import ./crew { Link, verify }

const largest_file = 256 << 20
const piece_size = 64 << 10
const whole_area = "0,0 100000,0 100000,100000 0,100000"

// A photo of 50 columns and 100 rows. Each of the 200 such tiles gets 100 photos.
fn tile_photo(survey: Str, number: Int, size: Int, camera: Int) -> Text {
  (west, south) = (number % 20 * 5_000, number / 20 % 10 * 10_000)
  (east, north) = (west + 5_000, south + 10_000)
  outline = "{west},{south} {east},{south} {east},{north} {west},{north}"
  "PHOTO {survey} {number} {size} {crew.checksum("{number}")} 90 {camera},0 {outline}"
}

fn fill_a_survey(edit link: Link) {
  link.expect_reply("SURVEY big 100 8 50 5 {whole_area}", "OK 1000000")
  for number in 0..20_000 {
    link.expect_reply(tile_photo("big", number, "{number}".size, number * 10), "OK sharp")
  }

  link.expect_reply("PHOTO big extra 1 {crew.checksum("x")} 90 0,0 0,0 1,0 0,1", "ERR large")
  link.expect_reply("LISTED big 20000", "OK")
  link.expect_reply("REPORT big", "OK uploading 0 1000000 0 0")
  verify(link.ask_in_time("RISK big 8", 3s) == "OK leave 0 0 0 0", "every cell has views to spare")
  verify(link.ask_in_time("NEXT big 8", 3s) == "SEND 0 0 1", "the plan is the plain one")
  for number in 0..3 {
    link.expect_reply("NEXT big", "SEND {number} 0 1")
    verify(link.send_piece("big", "{number}", 0, "{number}") == "OK verified", "a small file")
  }

  verify(link.ask("FILES big") == "OK 20000", "every file is listed")
  for _ in 0..20_000 { _ = link.read_line() }
}

// The most work for a margin. Every cell has seven verified viewpoints, and nearly every photo is
// from the last of them, so it looks as if it might help until each of its cells has been tried.
fn fill_a_thin_survey(edit link: Link) {
  link.expect_reply("SURVEY thin 100 8 50 5 {whole_area}", "OK 1000000")
  for number in 0..7 {
    name = "all{number}"
    link.expect_reply(
      "PHOTO thin {name} 4 {crew.checksum(name)} 90 {number * 10},0 {whole_area}",
      "OK sharp",
    )
    link.expect_reply("LISTED thin {number + 1}", "OK")
    link.expect_reply("NEXT thin", "SEND {name} 0 4")
    verify(link.send_piece("thin", name, 0, name) == "OK verified", "a photo of the whole area")
  }

  for number in 0..17_000 {
    link.expect_reply(tile_photo("thin", number, 1, 60), "OK sharp")
  }

  link.expect_reply("LISTED thin 17007", "OK")
  verify(link.ask_in_time("RISK thin 8", 3s) == "OK fly 0 0 0 0", "every cell is a hole")
  verify(link.ask_in_time("NEXT thin 8", 3s) == "DONE refly", "no photo adds anything")

  // Each tile gets eight more viewpoints, of one file each.
  for number in 17_000..18_600 {
    link.expect_reply(tile_photo("thin", number, 2, number * 10), "OK sharp")
  }

  link.expect_reply("LISTED thin 18607", "OK")
  verify(link.ask_in_time("RISK thin 8", 3s) == "OK wait 1000000 1600 3200 1", "all is at risk")
  verify(link.ask_in_time("NEXT thin 8", 3s) == "SEND 17000 0 2", "a new viewpoint is asked for")
}

fn send_the_largest_file(edit link: Link) {
  contents = List.filled_by(largest_file, at => u8(at % 251))
  link.expect_reply("SURVEY one 100 2 50 5 0,0 100,0 0,100", "OK 1")
  file = "raw {largest_file} {crew.checksum(contents)}"
  link.expect_reply("PHOTO one {file} 90 0,0 0,0 100,0 100,100 0,100", "OK sharp")
  link.expect_reply("LISTED one 1", "OK")
  link.expect_reply("NEXT one", "SEND raw 0 {piece_size}")
  for offset in 0..largest_file by piece_size {
    reply = link.send_piece("one", "raw", offset, contents[offset..offset + piece_size])
    verify(
      reply == if offset + piece_size < largest_file { "OK more" } else { "OK verified" },
      reply,
    )
  }

  verify(io.read("data/photos/ann/one/raw") == contents, "the file is kept whole")
  link.expect_reply("NEXT one", "DONE refly")
}

fn main() {
  server = crew.start()
  var link = crew.sign_in("ann")
  fill_a_survey(edit link)
  fill_a_thin_survey(edit link)
  send_the_largest_file(edit link)
  server.stop()
}
