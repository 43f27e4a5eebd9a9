// When a crew may leave: `RISK`, and `NEXT` with a margin.
import tasks
import server/scenarios
import ./helpers {
  Sample, large_sample, lose_power_and_sign_in, sample, send, send_bytes, sign_in, upload_each,
  with_list,
}

with scenarios

// Photos a, b and c show the three western cells, and d and e the last.
fn usual_list() -> List<Sample> {
  [
    sample("a", 0, last: 2),
    sample("b", 1000, last: 2),
    sample("c", 2000, last: 2),
    sample("d", 3000, first: 3),
    sample("e", 4000, first: 3),
  ]
}

test "a larger margin puts more cells at risk, and asking changes no plan" {
  with_list(usual_list(), () => {
    expect send("RISK field 2") == "OK wait 4 5 5 1\nwatch 0,0 400,100"
    expect send("RISK field 1") == "OK wait 1 2 2 1\nwatch 300,0 400,100"
    expect send("NEXT field") == "SEND a 0 1"
  })
}

test "we can leave once the thinnest cell is covered, until another file is lost" {
  photos = usual_list()
  with_list(photos, () => {
    expect send("RISK field 1") == "OK wait 1 2 2 1\nwatch 300,0 400,100"
    upload_each("NEXT field 1", photos[3..])
    expect send("RISK field 1") == "OK leave 0 0 0 0"
    expect send("REPORT field") == "OK uploading 1 3 0 0"
    expect send("LOST field a") == "OK"
    expect send("RISK field 1") == "OK wait 3 2 2 1\nwatch 0,0 300,100"
    upload_each("NEXT field 1", photos[1..3])
    expect send("NEXT field 1") == "DONE sufficient"
    expect send("RISK field 8") == "OK leave 0 0 0 0"
  })
}

test "the photo that helps the most cells at risk is asked for first" {
  photos = usual_list()
  with_list(photos, () => {
    upload_each("NEXT field 2", photos.filter(photo => photo.name != "c"))
    expect send("NEXT field 2") == "DONE sufficient"
  })
}

test "between photos that help as much, the one that adds the most coverage is asked for" {
  (spare, e) = (usual_list()[..4], Sample { ..sample("e", 4000, first: 2), contents: "ee" })
  with_list(spare + [e], () => {
    upload_each("NEXT field 1", [e, spare[3], spare[0], spare[1]])
    expect send("NEXT field 1") == "DONE sufficient"
  })
}

test "a copy, or a second photo from a viewpoint, protects a cell only while it's listed" {
  (a, c) = (sample("a", 0), sample("c", 2000))
  with_list([a, sample("b", 100), c], () => {
    expect send("RISK field 1") == "OK wait 4 3 3 1\nwatch 0,0 400,100"
    expect send(Sample { ..c, name: "c2" }.line()) == "OK sharp"
    expect send("RISK field 1\nNEXT field 1") == "ERR listing\nERR listing"
    expect send("LISTED field 4\nRISK field 1") == "OK\nOK leave 0 0 0 0"
    expect send("RISK field 2") == "OK wait 4 3 3 1\nwatch 0,0 400,100"
    expect send("LOST field c2") == "OK"
    upload_each("NEXT field 1", [a])
    expect send("RISK field 1") == "OK wait 4 1 1 1\nwatch 0,0 400,100"
    expect send("RETRY field c2\nRISK field 1") == "OK\nOK leave 0 0 0 0"
  })
}

test "holes are never at risk, and we're told to fly once nothing else is" {
  (a, b, c) = (sample("a", 0, last: 2), sample("b", 1000, last: 1), sample("c", 2000, last: 0))
  with_list([a, b, c, Sample { ..sample("d", 3000), sharpness: 50 }], () => {
    expect send("RISK field 1") == "OK wait 1 2 2 1\nwatch 100,0 200,100"
    upload_each("NEXT field 1", [a])
    expect send("NEXT field 1") == "SEND b 0 1"
    expect send_bytes(Sample { ..b, contents: "?" }.piece()) == "OK corrupt"
    expect send("RISK field 1") == "OK wait 1 1 1 1\nwatch 0,0 100,100"
    upload_each("NEXT field 1", [c])
    expect send("RISK field 1") == "OK fly 0 0 0 0"
    expect send("REPORT field") == "OK refly 1 0 3 1\nstrip 100,0 400,100"
    expect send("NEXT field 1") == "DONE refly"
  })
}

test "an upload under way is counted and finished first, whichever NEXT began it" {
  var photos = usual_list()
  for edit photo in photos[..3] { photo.contents = photo.name.repeat(100_000) }
  with_list(photos, () => {
    expect send("NEXT field") == "SEND a 0 65536"
    expect send_bytes(photos[0].piece(0)) == "OK more"
    lose_power_and_sign_in()
    expect send("RISK field 1") == "OK wait 1 3 34466 1\nwatch 300,0 400,100"
    expect send("NEXT field 1") == "SEND a 65536 34464"
    expect send_bytes(photos[0].piece(65_536)) == "OK verified"
    expect send("NEXT field 1") == "SEND d 0 1"
    upload_each("NEXT field", [photos[3]])
    expect send("NEXT field") == "SEND b 0 65536"
  })
}

test "both forms of NEXT at once, while a file is lost, start one upload of a file that we have" {
  with_list(usual_list(), () => {
    for name in ["second", "third"] { sign_in(name) }
    (urgent, plain, _) = simulate(
      only: [],
      () => tasks.all(
        () => send("NEXT field 1"),
        () => send("NEXT field", "second"),
        () => send("LOST field d", "third"),
      ),
    )

    // Without d, its cell is a hole, and nothing is at risk.
    expect urgent is "SEND a 0 1" | "SEND d 0 1" and plain is "SEND a 0 1" | "SEND d 0 1"
    expect send("NEXT field 1\nRISK field 1") == "SEND a 0 1\nOK fly 0 0 0 0"
  })
}

test "a margin is one whole number from 1 to 8" {
  with_list(usual_list(), () => {
    for args in ["", " 0", " 9", " -1", " 1.5", " 1 1", " x"] {
      expect send("RISK field{args}") == "ERR args"
      if args != "" { expect send("NEXT field{args}") == "ERR args" }
    }
  })
}

test "the last photo that shows a cell from a second viewpoint decides whether to fly" {
  (a, c) = (sample("a", 0, last: 2), sample("c", 2000))
  with_list([a, sample("b", 100, first: 2), c, sample("d", 3000, last: 2)], () => {
    upload_each("NEXT field", [c, a])
    expect send("RISK field 1") == "OK wait 1 1 1 1\nwatch 300,0 400,100"
    expect send("LOST field b") == "OK"
    expect send("RISK field 1") == "OK fly 0 0 0 0"
  })
}

test "a photo that's being uploaded counts once, even if an earlier copy is offered again" {
  a = large_sample("a", 0)
  copied = Sample { ..a, name: "copy" }
  with_list([a, copied, sample("b", 900, last: 0)], () => {
    expect send("LOST field a\nNEXT field") == "OK\nSEND copy 0 65536"
    expect send_bytes(copied.piece(0)) == "OK more"
    expect send("RETRY field a") == "OK"
    expect send("RISK field 1") == "OK wait 1 2 65545 1\nwatch 0,0 100,100"
  })
}
