// Which photos are duplicates, and which are refused as ambiguous.
import server/scenarios
import ./helpers { Sample, cell_sample, lose_power_and_sign_in, send, upload_each, with_one_cell }

with scenarios

test "a photo just past the edge of a viewpoint isn't a second one" {
  with_one_cell(() => {
    expect send(cell_sample("a", east: 0).line()) == "OK sharp"
    expect send(cell_sample("b", east: 200).line()) == "OK sharp"
    expect send(cell_sample("c", east: 201).line()) == "ERR ambiguous"
    expect send("FILES s") == "OK 2\na listed\nb listed"
    expect send("LISTED s 3") == "ERR count"
    expect send("LISTED s 2") == "OK"
    expect send("LOST s a") == "OK"
    upload_each("NEXT s", [cell_sample("b", east: 200)])
    expect send("NEXT s") == "DONE refly"
    expect send("REPORT s") == "OK refly 0 0 1 1\nstrip 0,0 100,100"
  })
}

test "photos on opposite sides of an earlier one aren't made one viewpoint" {
  with_one_cell(() => {
    expect send(cell_sample("a", east: 0).line()) == "OK sharp"
    expect send(cell_sample("b", east: -200).line()) == "OK sharp"
    expect send(cell_sample("c", east: 200).line()) == "ERR ambiguous"
  })
}

test "without the photo between them, they're two viewpoints" {
  with_one_cell(() => {
    expect send(cell_sample("b", east: -200).line()) == "OK sharp"
    expect send(cell_sample("c", east: 200).line()) == "OK sharp"
    expect send("LISTED s 2") == "OK"
    upload_each("NEXT s", [cell_sample("b", east: -200), cell_sample("c", east: 200)])
    expect send("REPORT s") == "OK sufficient 1 0 0 2\nphoto b\nphoto c"
  })
}

test "a photo between two viewpoints is refused, and the list stays complete" {
  with_one_cell(() => {
    expect send(cell_sample("a", east: -200).line()) == "OK sharp"
    expect send(cell_sample("b", east: 200).line()) == "OK sharp"
    expect send("LISTED s 2") == "OK"
    expect send(cell_sample("c", east: 0).line()) == "ERR ambiguous"
    expect send("REPORT s") == "OK uploading 0 1 0 0"
  })
}

test "a photo has to be within the radius of every photo of its viewpoint" {
  with_one_cell(() => {
    expect send(cell_sample("a", east: 0).line()) == "OK sharp"
    expect send(cell_sample("b", east: 120, north: 160).line()) == "OK sharp"
    expect send(cell_sample("c", east: 60, north: 80).line()) == "OK sharp"
    expect send(cell_sample("d", east: -1).line()) == "ERR ambiguous"
    expect send(cell_sample("e", east: 121, north: 160).line()) == "ERR ambiguous"
    expect send("LISTED s 3") == "OK"
    expect send("REPORT s") == "OK refly 0 0 1 1\nstrip 0,0 100,100"
  })
}

test "a blurry photo, a repeat, a copy or a conflict is never ambiguous" {
  with_one_cell(() => {
    expect send(cell_sample("a", east: 0).line()) == "OK sharp"
    expect send(cell_sample("b", east: 400).line()) == "OK sharp"
    expect send(cell_sample("c", east: 200, sharpness: 50).line()) == "OK blurry"
    expect send(cell_sample("d", east: 100).line()) == "OK sharp"
    expect send(cell_sample("a", east: 0).line()) == "OK sharp"
    expect send(Sample { ..cell_sample("a2", east: 0), contents: "a" }.line()) == "OK sharp"
    expect send(Sample { ..cell_sample("a", east: 200), contents: "?" }.line()) == "ERR conflict"
  })
}

test "in a line of close photos, only those that would stretch a viewpoint are refused" {
  with_one_cell(() => {
    for step, name in ["a", "b", "c", "d", "e", "f"] {
      expected = if name is "c" | "f" { "ERR ambiguous" } else { "OK sharp" }
      expect send(cell_sample(name, east: step * 150).line()) == expected
    }

    expect send("LISTED s 4") == "OK"
    upload_each("NEXT s", [cell_sample("a", east: 0), cell_sample("d", east: 450)])
    expect send("NEXT s") == "DONE sufficient"
  })
}

test "lost photos still make another ambiguous, even after a restart" {
  with_one_cell(() => {
    expect send(cell_sample("a", east: 0).line()) == "OK sharp"
    expect send(cell_sample("b", east: 200).line()) == "OK sharp"
    expect send("LOST s a\nLOST s b") == "OK\nOK"
    lose_power_and_sign_in()
    expect send(cell_sample("c", east: 201).line()) == "ERR ambiguous"
    expect send(cell_sample("d", east: 401).line()) == "OK sharp"
    expect send("RETRY s b\nLISTED s 3\nREPORT s") == "OK\nOK\nOK uploading 0 1 0 0"
  })
}
