// The built server at its limits: the most cells, files and photographed cells, and the largest
// file.
import io
import ./crew { Link, verify }
import ./tiles { start_a_thin_survey, tile_photo, whole_area }

const largest_file = 256 << 20
const piece_size = 64 << 10

fn fill_a_survey(edit link: Link) {
  link.expect_reply("SURVEY big 100 8 50 5 {whole_area}", "OK 1000000")
  for number in 0..20_000 {
    link.expect_reply(tile_photo("big", number, "{number}".size, number * 10), "OK sharp")
  }

  link.expect_reply("PHOTO big extra 1 {crew.checksum("x")} 90 0,0 0,0 1,0 0,1", "ERR large")
  link.expect_reply("LISTED big 20000", "OK")
  link.expect_reply("REPORT big", "OK uploading 0 1000000 0 0")
  link.time_three_tries("RISK big 8").expect_reply("OK leave 0 0 0 0")
  link.time_three_tries_with_lost_and_retry("NEXT big 8").expect_reply("SEND 0 0 1")
  for number in 0..3 {
    link.expect_reply("NEXT big", "SEND {number} 0 1")
    verify(link.send_piece("big", "{number}", 0, "{number}") == "OK verified", "a small file")
  }

  verify(link.ask("FILES big") == "OK 20000", "every file is listed")
  for _ in 0..20_000 { _ = link.read_line() }
}

// Only the northeast cell lacks the viewpoint that the tiles are from.
fn fill_a_notched_survey(edit link: Link) {
  notched = "0,0 100000,0 100000,99900 99900,99900 99900,100000 0,100000"
  start_a_thin_survey(edit link, "notch", notched)
  link.time_three_tries("RISK notch 8").expect_reply("OK fly 0 0 0 0")
  link.time_three_tries_with_lost_and_retry("NEXT notch 8").expect_reply("SEND 10199 0 1")
}

fn send_the_largest_file(edit link: Link) {
  contents = List.filled_by(largest_file, at => u8(at % 251))
  link.expect_reply("SURVEY one 100 2 50 5 0,0 100,0 0,100", "OK 1")
  file = "raw {largest_file} {crew.checksum(contents)}"
  link.expect_reply("PHOTO one {file} 90 0,0 0,0 100,0 100,100 0,100", "OK sharp")
  link.expect_reply("LISTED one 1", "OK")
  link.expect_reply("NEXT one", "SEND raw 0 {piece_size}")
  for offset in 0..largest_file by piece_size {
    reply = link.send_piece("one", "raw", offset, contents[offset..offset + piece_size])
    verify(
      reply == if offset + piece_size < largest_file { "OK more" } else { "OK verified" },
      reply,
    )
  }

  verify(io.read("data/photos/ann/one/raw") == contents, "the file is kept whole")
  link.expect_reply("NEXT one", "DONE refly")
}

fn main() {
  server = crew.start()
  var link = crew.sign_in("ann")
  fill_a_survey(edit link)
  fill_a_notched_survey(edit link)
  send_the_largest_file(edit link)
  server.stop()
}
