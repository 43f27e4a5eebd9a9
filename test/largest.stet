// The built server at its limits: the most cells, files and photographed cells, and the largest
// file.
import io
import tasks
import ./crew { Link, verify }

const largest_file = 256 << 20
const piece_size = 64 << 10
const whole_area = "0,0 100000,0 100000,100000 0,100000"

// A photo of 50 columns and 100 rows. Each of the 200 such tiles gets 100 photos.
fn tile_photo(survey: Str, number: Int, size: Int, camera: Int) -> Text {
  (west, south) = (number % 20 * 5_000, number / 20 % 10 * 10_000)
  (east, north) = (west + 5_000, south + 10_000)
  outline = "{west},{south} {east},{south} {east},{north} {west},{north}"
  "PHOTO {survey} {number} {size} {crew.checksum("{number}")} 90 {camera},0 {outline}"
}

fn expect_soon(edit link: Link, request: Str, expected: Str) {
  reply = link.ask_in_time(request, crew.safe_time)
  verify(reply == expected, "{request} gets {expected}, and not {reply}")
}

fn fill_a_survey(edit link: Link) {
  link.expect_reply("SURVEY big 100 8 50 5 {whole_area}", "OK 1000000")
  for number in 0..20_000 {
    link.expect_reply(tile_photo("big", number, "{number}".size, number * 10), "OK sharp")
  }

  link.expect_reply("PHOTO big extra 1 {crew.checksum("x")} 90 0,0 0,0 1,0 0,1", "ERR large")
  link.expect_reply("LISTED big 20000", "OK")
  link.expect_reply("REPORT big", "OK uploading 0 1000000 0 0")
  expect_soon(edit link, "RISK big 8", "OK leave 0 0 0 0")
  expect_soon(edit link, "NEXT big 8", "SEND 0 0 1")
  for number in 0..3 {
    link.expect_reply("NEXT big", "SEND {number} 0 1")
    verify(link.send_piece("big", "{number}", 0, "{number}") == "OK verified", "a small file")
  }

  verify(link.ask("FILES big") == "OK 20000", "every file is listed")
  for _ in 0..20_000 { _ = link.read_line() }
}

// Six verified photos show every cell, and a seventh has this outline. The other photos are from
// the seventh's viewpoint, so each looks as if it might help until its cells have been tried.
fn start_a_thin_survey(edit link: Link, survey: Str, seventh: Str) {
  link.expect_reply("SURVEY {survey} 100 8 50 5 {whole_area}", "OK 1000000")
  for number in 0..7 {
    (name, outline) = ("all{number}", if number < 6 { whole_area } else { seventh })
    link.expect_reply(
      "PHOTO {survey} {name} 4 {crew.checksum(name)} 90 {number * 10},0 {outline}",
      "OK sharp",
    )
    link.expect_reply("LISTED {survey} {number + 1}", "OK")
    link.expect_reply("NEXT {survey}", "SEND {name} 0 4")
    verify(link.send_piece(survey, name, 0, name) == "OK verified", "{name} is verified")
  }

  for number in 0..17_000 {
    link.expect_reply(tile_photo(survey, number, 1, 60), "OK sharp")
  }

  link.expect_reply("LISTED {survey} 17007", "OK")
}

fn fill_a_thin_survey(edit link: Link) {
  start_a_thin_survey(edit link, "thin", whole_area)
  expect_soon(edit link, "RISK thin 8", "OK fly 0 0 0 0")
  expect_soon(edit link, "NEXT thin 8", "DONE refly")
  expect_soon(edit link, "NEXT thin", "DONE refly")

  // Each tile gets eight more viewpoints, of one file each.
  for number in 17_000..18_600 {
    link.expect_reply(tile_photo("thin", number, 2, number * 10), "OK sharp")
  }

  link.expect_reply("LISTED thin 18607", "OK")
  expect_soon(edit link, "RISK thin 7", "OK leave 0 0 0 0")
  expect_soon(edit link, "RISK thin 8", "OK wait 1000000 1600 3200 1\nwatch 0,0 100000,100000")
  expect_soon(edit link, "NEXT thin 8", "SEND 17000 0 2")

  link.expect_reply("LOST thin 17000", "OK")
  expect_soon(edit link, "RISK thin 7", "OK wait 5000 7 14 1\nwatch 0,0 5000,10000")
  expect_soon(edit link, "NEXT thin 7", "SEND 17200 0 2")
  link.expect_reply("LOST thin 17200", "OK")
  link.expect_reply("RETRY thin 17200", "OK")
  expect_soon(edit link, "NEXT thin 8", "SEND 17001 0 2")
}

// Returns the reply to `request`. Meanwhile a second connection sends `changes`, with a pause after
// each reply.
fn ask_during(edit link: Link, request: Str, changes: [Text], pause: Duration) -> Text {
  (reply, _) = tasks.all(
    () => link.ask_once_in_time(request, crew.promised_time),
    () => {
      var other = crew.sign_in("ann")
      for change in changes {
        reply = other.ask_once_in_time(change, crew.promised_time)
        verify(
          reply == if change.starts_with("LIMIT") { "OK 0" } else { "OK" },
          "{change}: {reply}",
        )
        _ = tasks.sleep(pause)
      }
    },
  )

  reply
}

fn keep_changing_the_thin_survey(edit link: Link) {
  link.expect_reply("RETRY thin 17000", "OK")
  useless = List.filled_by(50, number => "LOST thin {number}")
  verify(ask_during(edit link, "NEXT thin 8", useless, 100ms) == "SEND 17000 0 2", "the same photo")

  // Each of these is the photo that would have been asked for.
  link.expect_reply("LOST thin 17000", "OK")
  best = List.filled_by(199, number => "LOST thin {17_001 + number}")
  reply = ask_during(edit link, "NEXT thin 8", best, 50ms)
  verify(List.filled_by(200, number => "SEND {17_001 + number} 0 2").has(reply), reply)
  expect_soon(edit link, "NEXT thin 8", "SEND 17200 0 2")

  limits = List.filled_by(50, step => "LIMIT thin {49 - step}")
  verify(ask_during(edit link, "NEXT thin", limits, 100ms) == "SEND 17200 0 2", "the same photo")
}

// Only the northeast cell lacks the viewpoint that the tiles are from.
fn fill_a_notched_survey(edit link: Link) {
  notched = "0,0 100000,0 100000,99900 99900,99900 99900,100000 0,100000"
  start_a_thin_survey(edit link, "notch", notched)
  expect_soon(edit link, "RISK notch 8", "OK fly 0 0 0 0")
  expect_soon(edit link, "NEXT notch 8", "SEND 10199 0 1")
}

fn send_the_largest_file(edit link: Link) {
  contents = List.filled_by(largest_file, at => u8(at % 251))
  link.expect_reply("SURVEY one 100 2 50 5 0,0 100,0 0,100", "OK 1")
  file = "raw {largest_file} {crew.checksum(contents)}"
  link.expect_reply("PHOTO one {file} 90 0,0 0,0 100,0 100,100 0,100", "OK sharp")
  link.expect_reply("LISTED one 1", "OK")
  link.expect_reply("NEXT one", "SEND raw 0 {piece_size}")
  for offset in 0..largest_file by piece_size {
    reply = link.send_piece("one", "raw", offset, contents[offset..offset + piece_size])
    verify(
      reply == if offset + piece_size < largest_file { "OK more" } else { "OK verified" },
      reply,
    )
  }

  verify(io.read("data/photos/ann/one/raw") == contents, "the file is kept whole")
  link.expect_reply("NEXT one", "DONE refly")
}

fn main() {
  server = crew.start()
  var link = crew.sign_in("ann")
  fill_a_survey(edit link)
  fill_a_thin_survey(edit link)
  keep_changing_the_thin_survey(edit link)
  fill_a_notched_survey(edit link)
  send_the_largest_file(edit link)
  server.stop()
}
