// The built server on a full survey whose cells each lack one viewpoint, at rest and while the crew
// goes on changing it.
import tasks
import ./crew { Link, Timed, verify }
import ./tiles { start_a_thin_survey, tile_photo, whole_area }

fn fill_a_thin_survey(edit link: Link) {
  start_a_thin_survey(edit link, "thin", whole_area)
  link.time_three_tries("RISK thin 8").expect_reply("OK fly 0 0 0 0")
  link.time_three_tries_with_lost_and_retry("NEXT thin 8").expect_reply("DONE refly")
  link.time_three_tries_with_lost_and_retry("NEXT thin").expect_reply("DONE refly")

  // Each tile gets eight more viewpoints, of one file each.
  for number in 17_000..18_600 {
    link.expect_reply(tile_photo("thin", number, 2, number * 10), "OK sharp")
  }

  link.expect_reply("LISTED thin 18607", "OK")
  link.time_three_tries("RISK thin 7").expect_reply("OK leave 0 0 0 0")
  link.time_three_tries("RISK thin 8")
    .expect_reply("OK wait 1000000 1600 3200 1\nwatch 0,0 100000,100000")
  link.time_three_tries_with_lost_and_retry("NEXT thin 8").expect_reply("SEND 17000 0 2")

  link.expect_reply("LOST thin 17000", "OK")
  link.time_three_tries("RISK thin 7").expect_reply("OK wait 5000 7 14 1\nwatch 0,0 5000,10000")
  link.time_three_tries_with_lost_and_retry("NEXT thin 7").expect_reply("SEND 17200 0 2")
  link.expect_reply("LOST thin 17200", "OK")
  link.expect_reply("RETRY thin 17200", "OK")
  link.time_three_tries_with_lost_and_retry("NEXT thin 8").expect_reply("SEND 17001 0 2")
}

// Asks once, while a second connection sends `changes`, with a pause after each reply.
fn ask_during(edit link: Link, request: Str, changes: [Text], pause: Duration) -> Timed {
  (timed, _) = tasks.all(
    () => link.time_once(request, crew.promised_time),
    () => {
      var other = crew.sign_in("ann")
      for change in changes {
        expected = if change.starts_with("LIMIT") { "OK 0" } else { "OK" }
        other.time_once(change, crew.promised_time).expect_reply(expected)
        _ = tasks.sleep(pause)
      }
    },
  )

  timed
}

fn keep_changing_the_thin_survey(edit link: Link) {
  link.expect_reply("RETRY thin 17000", "OK")
  useless = List.filled_by(50, number => "LOST thin {number}")
  ask_during(edit link, "NEXT thin 8", useless, 100ms).expect_reply("SEND 17000 0 2")

  // Each of these is the photo that would have been asked for.
  link.expect_reply("LOST thin 17000", "OK")
  best = List.filled_by(199, number => "LOST thin {17_001 + number}")
  reply = ask_during(edit link, "NEXT thin 8", best, 50ms).reply
  verify(List.filled_by(200, number => "SEND {17_001 + number} 0 2").has(reply), reply)
  link.time_three_tries_with_lost_and_retry("NEXT thin 8").expect_reply("SEND 17200 0 2")

  limits = List.filled_by(50, step => "LIMIT thin {49 - step}")
  ask_during(edit link, "NEXT thin", limits, 100ms).expect_reply("SEND 17200 0 2")
}

fn main() {
  server = crew.start()
  var link = crew.sign_in("ann")
  fill_a_thin_survey(edit link)
  keep_changing_the_thin_survey(edit link)
  server.stop()
}
