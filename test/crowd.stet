// The built server while one crew sends its costliest requests on many connections at once. Another
// crew mustn't have to wait for them.
import tasks
import ./crew { verify }

const connections = 60

// Nearly all of its 200 edges cross all 10,000 rows of the survey below.
fn zigzag() -> Text {
  teeth = List.filled_by(198, i => "{i * 5},{if i % 2 == 0 { 100_000 } else { 5 }}")
  "{teeth.join(" ")} 1000,0 0,0"
}

// Bo's wait is measured against the time that Ann's requests take, so any machine will do.
fn crowd_with(request: Str, reply: Str) {
  var anns = List.filled_by(connections, _ => crew.sign_in("ann")), bo = crew.sign_in("bo")
  began = Clock.monotonic()
  for ann in anns { ann.send(request) }
  _ = tasks.sleep(20ms)  // so that the server starts on them first

  // One request could be lucky enough to slip in ahead of them.
  for _ in 0..3 { bo.expect_reply("FILES saw", "ERR missing") }
  waited = Clock.monotonic() - began

  for edit ann in anns {
    verify(ann.read_line() == reply, "each of Ann's requests gets {reply}")
  }

  total = Clock.monotonic() - began
  verify(waited < total / 2, "Bo's wait of {waited} is under half of Ann's {total}")
}

fn main() {
  server = crew.start()
  crowd_with("SURVEY saw 10 2 50 5 {zigzag()}", "OK 990001")
  crowd_with("PHOTO saw a 1 {crew.checksum("a")} 90 0,0 {zigzag()}", "OK sharp")

  var ann = crew.sign_in("ann")
  ann.expect_reply("LISTED saw 1", "OK")
  crowd_with("NEXT saw", "DONE refly")
  server.stop()
}
