// The built server with as many photos as a survey may list, each from its own point of one
// viewpoint, so that each is compared with all the others.
import ./crew

const square = "0,0 100,0 100,100 0,100"

fn photo(name: Str, score: Int, camera: Str) -> Text {
  "PHOTO s {name} 1 {crew.checksum(name)} {score} {camera} {square}"
}

// The first 19,999 photos are sharp from the start, or else are all made sharp by one `LIMIT`.
pub fn fill_one_viewpoint(start_sharp: Bool) {
  server = crew.start()
  var link = crew.sign_in("ann"), slowest = 0s
  link.expect_reply("SURVEY s 100 2 50 200 {square}", "OK 1")
  (score, verdict) = if start_sharp { (90, "OK sharp") } else { (45, "OK blurry") }
  for number in 0..19_999 {
    timed = link.time_once(photo("{number}", score, "{number % 141},{number / 141}"), 1s)
    timed.expect_reply(verdict)
    slowest = max(slowest, timed.took)
  }

  if not start_sharp { link.expect_reply("LIMIT s 40", "OK 19999") }
  for (name, camera, reply) in [
    ("edge", "-100,0", "ERR ambiguous"),
    ("last", "70,70", "OK sharp"),
    ("edge", "-100,0", "ERR large"),
  ] {
    timed = link.time_once(photo(name, 90, camera), 1s)
    timed.expect_reply(reply)
    slowest = max(slowest, timed.took)
  }

  link.expect_reply("LISTED s 20000", "OK")
  link.expect_reply("REPORT s", "OK refly 0 0 1 1")
  Console.print("the slowest PHOTO took {slowest}")
  server.stop()
}

// Listing them all as sharp takes over a minute, so that's left to slow/all_sharp.stet. The last
// photos are the slowest, and are compared with just as many others here.
fn main() { fill_one_viewpoint(start_sharp: false) }
