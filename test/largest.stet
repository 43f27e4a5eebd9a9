// The built server at its limits: the most cells, files and photographed cells, and the largest
// file.
import io
import ./crew { Link, verify }

const largest_file = 256 << 20
const piece_size = 64 << 10

// A photo of 50 columns and 100 rows. Each of the 200 such tiles gets 100 photos.
fn tile_photo(number: Int, size: Int, checksum: Str) -> Text {
  (west, south) = (number % 20 * 5_000, number / 20 % 10 * 10_000)
  (east, north) = (west + 5_000, south + 10_000)
  outline = "{west},{south} {east},{south} {east},{north} {west},{north}"
  "PHOTO big {number} {size} {checksum} 90 {number * 10},0 {outline}"
}

fn fill_a_survey(edit link: Link) {
  link.expect_reply("SURVEY big 100 8 50 5 0,0 100000,0 100000,100000 0,100000", "OK 1000000")
  for number in 0..20_000 {
    link.expect_reply(tile_photo(number, "{number}".size, crew.checksum("{number}")), "OK sharp")
  }

  link.expect_reply("PHOTO big extra 1 {crew.checksum("x")} 90 0,0 0,0 1,0 0,1", "ERR large")
  link.expect_reply("LISTED big 20000", "OK")
  link.expect_reply("REPORT big", "OK uploading 0 1000000 0 0")
  for number in 0..3 {
    link.expect_reply("NEXT big", "SEND {number} 0 1")
    verify(link.send_piece("big", "{number}", 0, "{number}") == "OK verified", "a small file")
  }

  verify(link.ask("FILES big") == "OK 20000", "every file is listed")
  for _ in 0..20_000 { _ = link.read_line() }
}

fn send_the_largest_file(edit link: Link) {
  contents = List.filled_by(largest_file, at => u8(at % 251))
  link.expect_reply("SURVEY one 100 2 50 5 0,0 100,0 0,100", "OK 1")
  file = "raw {largest_file} {crew.checksum(contents)}"
  link.expect_reply("PHOTO one {file} 90 0,0 0,0 100,0 100,100 0,100", "OK sharp")
  link.expect_reply("LISTED one 1", "OK")
  link.expect_reply("NEXT one", "SEND raw 0 {piece_size}")
  for offset in 0..largest_file by piece_size {
    reply = link.send_piece("one", "raw", offset, contents[offset..offset + piece_size])
    verify(
      reply == if offset + piece_size < largest_file { "OK more" } else { "OK verified" },
      reply,
    )
  }

  verify(io.read("data/photos/ann/one/raw") == contents, "the file is kept whole")
  link.expect_reply("NEXT one", "DONE refly")
}

fn main() {
  server = crew.start()
  var link = crew.sign_in("ann")
  fill_a_survey(edit link)
  send_the_largest_file(edit link)
  server.stop()
}
