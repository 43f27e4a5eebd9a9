// The built server with as many photos as a survey may list, each from its own point of one
// viewpoint, so that each is compared with all the others.
import ./crew

const square = "0,0 100,0 100,100 0,100"

fn main() {
  // Each photo's name, its camera and the reply that it gets.
  var photos = List.filled_by(19_999, n => ("{n}", "{n % 141},{n / 141}", "OK sharp"))
  photos.push(("edge", "-100,0", "ERR ambiguous"))
  photos.push(("last", "70,70", "OK sharp"))
  photos.push(("edge", "-100,0", "ERR large"))

  server = crew.start()
  var link = crew.sign_in("ann"), slowest = 0s
  link.expect_reply("SURVEY s 100 2 50 200 {square}", "OK 1")
  for (name, camera, reply) in photos {
    timed = link.time_once("PHOTO s {name} 1 {crew.checksum(name)} 90 {camera} {square}", 1s)
    timed.expect_reply(reply)
    slowest = max(slowest, timed.took)
  }

  link.expect_reply("LISTED s 20000", "OK")
  link.expect_reply("REPORT s", "OK refly 0 0 1 1")
  Console.print("the slowest PHOTO took {slowest}")
  server.stop()
}
