// The built server with a survey that has as many files as it may list, one with the wrong size.
import ./crew

const field = "0,0 400,0 400,100 0,100"

fn photo(name: Str, size: Int, contents: Str, score: Int = 90) -> Text {
  "PHOTO u {name} {size} {crew.checksum(contents)} {score} 0,0 {field}"
}

fn main() {
  server = crew.start()
  var link = crew.sign_in("ann")
  link.expect_reply("SURVEY u 100 2 50 200 {field}", "OK 4")
  link.expect_reply(photo("a", 2, "aaa"), "OK sharp")
  for number in 1..20_000 {
    link.expect_reply(photo("{number}", 1, "{number}", score: 10), "OK blurry")
  }

  link.expect_reply("LISTED u 20000", "OK")

  // A copy would be one file too many, and a PHOTO that's refused corrects nothing.
  link.expect_reply("LOST u a", "OK")
  link.expect_reply(photo("a2", 3, "aaa"), "ERR large")
  link.expect_reply("RETRY u a", "OK")
  link.expect_reply("NEXT u", "SEND a 0 2")

  // Under the file's own name, it adds no file.
  link.expect_reply("LOST u a", "OK")
  link.expect_reply(photo("a", 3, "aaa"), "OK sharp")
  link.expect_reply("RETRY u a", "OK")
  link.expect_reply("NEXT u", "SEND a 0 3")
  server.stop()
}
