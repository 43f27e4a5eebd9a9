// Which photo `NEXT` asks for, at rest and while the survey changes.
import tasks
import server/scenarios { set_disk_fault, write_bytes }
import ./helpers {
  Sample, number_in, sample, send, send_bytes, send_without_reading, sign_in, with_field, with_list,
}

with scenarios

test "the photo that shows the most is asked for, and the next best if that's lost" {
  blurry = Sample { ..sample("blurry", 2700), sharpness: 50 }
  with_field(
    [sample("a", 0, last: 0), sample("b", 900, last: 2), sample("c", 1800, last: 1), blurry],
    () => {
      expect send("NEXT field") == "ERR listing"
      expect send("LISTED field 4") == "OK"
      for name in ["b", "c", "a"] {
        for _ in 0..2 { expect send("NEXT field") == "SEND {name} 0 1" }
        expect send("LOST field {name}") == "OK"
      }

      expect send("NEXT field") == "DONE refly"
    },
  )
}

test "a file that's lost while a plan is being made isn't asked for afterward" {
  with_list([sample("a", 0), sample("b", 900, last: 2)], () => {
    sign_in("other")
    _ = simulate(
      only: [],
      () => tasks.all(() => send("NEXT field"), () => send("LOST field a", "other")),
    )
    expect send("NEXT field") == "SEND b 0 1"
  })
}

type Change = lose_spare | lose_best | offer_again | lower | list

// The requests that make a change for the nth time, in a list of photos 100 to 159.
fn Change.requests(self, n: Int) -> Text {
  match self {
    :lose_spare => "LOST field 159\n"
    :lose_best => "LOST field {100 + n}\n"
    :offer_again => "LOST field 158\nRETRY field 158\n"
    :lower => "LIMIT field {49 - n}\n"
    :list => "{sample("{200 + n}", (200 + n) * 1_000).line()}\nLISTED field {61 + n}\n"
  }
}

fn first_listed_file() -> Int {
  listed = send("FILES field").lines().filter_map(line => line.strip_suffix(" listed")?.to_int())
  listed.first() else panic("some are never lost")
}

// A plan takes no time here, but on a slow disk there's always another change on its way to being
// saved. Each connection's changes go on for at least five seconds.
test "NEXT answers in time, with the best file at some moment, whatever changes go on" (
  first: Change,
  others: List<Change>,
  has_margin: Bool,
) {
  set_time_limit(120s)
  changes = [first] + others.first_items(3)
  with_list(List.filled_by(60, n => sample("{100 + n}", n * 1_000)), () => {
    for number, _ in changes { sign_in("ann-{number}") }
    set_disk_fault(:slow(100ms))
    for number, change in changes {
      send_without_reading(List.filled_by(50, n => change.requests(n)).join(""), "ann-{number}")
    }

    best_before = first_listed_file()
    request = if has_margin { "NEXT field 8\n" } else { "NEXT field\n" }
    reply = write_bytes("ann", request, 3s).bytes().utf8_lossy()
    expect reply != ""
    if reply == "ERR listing\n" {
      expect changes.has(:list)
    } else {
      expect reply.starts_with("SEND") and best_before <= number_in(reply, 1) <= first_listed_file()
    }
  })
}

test "a change that waits for NEXT doesn't hold up the crew's reports" {
  with_list([sample("a", 0), sample("b", 900)], () => {
    for name in ["next", "lost"] { sign_in(name) }
    set_disk_fault(:slow(2s))
    send_without_reading("NEXT field\n", "next")
    scenarios.wait(100ms)
    send_without_reading("LOST field a\n", "lost")
    scenarios.wait(100ms)
    expect write_bytes("ann", "REPORT field\n", 1s).bytes() == "OK uploading 0 4 0 0\n"
    expect (send_bytes("", "next"), send_bytes("", "lost")) == ("SEND a 0 1", "OK")
  })
}
