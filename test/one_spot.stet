// The built server with as many photos as a survey may list, each from its own point of one
// viewpoint, so that each is compared with all the others.
import ./crew { Link, verify }

const square = "0,0 100,0 100,100 0,100"

// Returns how long the reply took.
fn list(edit link: Link, name: Str, camera: Str, reply: Str) -> Duration {
  began = Clock.monotonic()
  link.expect_reply("PHOTO s {name} 1 {crew.checksum(name)} 90 {camera} {square}", reply)
  Clock.monotonic() - began
}

fn main() {
  server = crew.start()
  var link = crew.sign_in("ann"), slowest = 0s
  link.expect_reply("SURVEY s 100 2 50 200 {square}", "OK 1")
  for number in 0..19_999 {
    slowest = max(slowest, list(edit link, "{number}", "{number % 141},{number / 141}", "OK sharp"))
  }

  slowest = max(slowest, list(edit link, "edge", "-100,0", "ERR ambiguous"))
  slowest = max(slowest, list(edit link, "last", "70,70", "OK sharp"))
  slowest = max(slowest, list(edit link, "edge", "-100,0", "ERR large"))
  link.expect_reply("LISTED s 20000", "OK")
  link.expect_reply("REPORT s", "OK refly 0 0 1 1")

  Console.print("the slowest PHOTO took {slowest}")
  verify(slowest < 1s, "no PHOTO takes a second")
  server.stop()
}
