// What `REPORT` says about a list.
import server/scenarios
import ./helpers { Sample, sample, send, with_field, with_list, with_server }

with scenarios

test "nothing is called a hole until the list is complete" {
  with_field([sample("a", 0)], () => {
    expect send("LISTED field 2") == "ERR count"
    expect send("REPORT field") == "ERR listing"
    expect send("LISTED field 1") == "OK"
    expect send(sample("a", 0).line()) == "OK sharp"
    expect send("REPORT field") == "OK refly 0 0 4 1\nstrip 0,0 400,100"

    expect send(sample("b", 900).line()) == "OK sharp"
    expect send("REPORT field") == "ERR listing"
    expect send("LISTED field 2") == "OK"
    expect send("REPORT field") == "OK uploading 0 4 0 0"
  })
}

test "holes that the list shows are reported before anything is uploaded" {
  blurry = Sample { ..sample("blurry", 1800), sharpness: 50 }
  with_list([sample("a", 0), sample("b", 900, first: 1, last: 1), blurry], () => {
    expect send("REPORT field") == "OK refly 0 1 3 2\nstrip 0,0 100,100\nstrip 200,0 400,100"
  })
}

test "a sliver of the area needs its whole cell, and a photo of part of a cell doesn't count" {
  with_server(() => {
    expect send("SURVEY field 100 2 50 200 0,0 301,0 301,100 0,100") == "OK 4"
    expect send(sample("a", 0).line()) == "OK sharp"
    expect send(sample("b", 900).line("0,0 399,0 399,100 0,100")) == "OK sharp"
    expect send("LISTED field 2") == "OK"
    expect send("REPORT field") == "OK refly 0 3 1 1\nstrip 300,0 400,100"
  })
}

test "ground that was photographed enough is flown again if its cell is too large for the photos" {
  (cell, cells, report) = each(
    (1000, "OK 3", "OK refly 0 2 1 1\nstrip 1000,0 2000,1000"),
    (100, "OK 300", "OK uploading 0 300 0 0"),
  )

  (western, eastern) = ("0,0 1900,0 1900,1000 0,1000", "1100,0 3000,0 3000,1000 1100,1000")
  with_server(() => {
    expect send("SURVEY field {cell} 2 50 200 0,0 3000,0 3000,1000 0,1000") == cells
    for number, outline in [western, western, eastern, eastern] {
      expect send(Sample { ..sample("{number}", 0), east: number * 400 }.line(outline))
        == "OK sharp"
    }

    expect send("LISTED field 4") == "OK"
    expect send("REPORT field") == report
  })
}

test "a copy of a photo, or another from the same spot, isn't a second viewpoint" {
  copied = Sample { ..sample("a", 0), name: "copy" }
  with_list([sample("a", 0), copied, sample("edited", 0), sample("burst", -200)], () => {
    expect send("REPORT field") == "OK refly 0 0 4 1\nstrip 0,0 400,100"
  })
}

test "a lost file leaves a hole only if there's no copy, and until it's found" {
  copied = Sample { ..sample("a", 0), name: "copy" }
  with_list([sample("a", 0), copied, sample("b", 201)], () => {
    expect send("LOST field A") == "ERR missing"
    expect send("LOST field a") == "OK"
    expect send("REPORT field") == "OK uploading 0 4 0 0"
    expect send("LOST field copy") == "OK"
    expect send("REPORT field") == "OK refly 0 0 4 1\nstrip 0,0 400,100"
    expect send("RETRY field a") == "OK"
    expect send("REPORT field") == "OK uploading 0 4 0 0"
    expect send("FILES field") == "OK 3\na listed\nb listed\ncopy lost"
  })
}
