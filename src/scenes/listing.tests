// Setting up a survey, and listing its photos.
import server/scenarios { power_loss, read_file, start }
import ./helpers {
  Sample, field_line, sample, send, send_bytes, sign_in, with_field, with_list, with_server,
}

with scenarios

// ## Surveys

test "a survey can be sent again, but not changed, even after a power failure" {
  with_server(() => {
    expect send(field_line()) == "OK 4"
    power_loss()
    start([])
    sign_in("again")
    expect send(field_line(limit: 40), "again") == "ERR conflict"
    expect send(field_line(), "again") == "OK 4"
  })
}

test "each crew has its own surveys" {
  with_field([sample("a", 0)], () => {
    sign_in("bo", "bo")
    for request in [
      "FILES field", "NEXT field", "REPORT field", "LISTED field 1", "LOST field a",
      "RETRY field a", "RISK field 1", "NEXT field 1", "LIMIT field 40",
    ] {
      expect send(request, "bo") == "ERR missing"
    }

    expect send_bytes(sample("a", 0).piece(), "bo") == "ERR missing"
    expect send(sample("b", 0).line(), "bo") == "ERR missing"
    expect send(field_line(limit: 40), "bo") == "OK 4"
    expect send("FILES field", "bo") == "OK 0"
  })
}

test "another crew's photo with the same names doesn't replace ours" {
  ours = sample("a", 0)
  theirs = Sample { ..ours, contents: "?" }
  with_list([ours], () => {
    expect send("NEXT field") == "SEND a 0 1"
    expect send_bytes(ours.piece()) == "OK verified"

    sign_in("bo", "bo")
    expect send("{field_line()}\n{theirs.line()}\nLISTED field 1\nNEXT field", "bo")
      == "OK 4\nOK sharp\nOK\nSEND a 0 1"
    expect send_bytes(theirs.piece(), "bo") == "OK verified"
    expect read_file("data/photos/ann/field/a") == "a"
    expect read_file("data/photos/bo/field/a") == "?"
  })
}

test "a survey's area can be any simple polygon that isn't too large" {
  with_server(() => {
    expect send("SURVEY ell 100 2 50 200 0,0 300,0 300,100 100,100 100,201 0,201") == "OK 5"
    expect send("SURVEY bow 100 2 50 200 0,0 300,0 0,300 300,300") == "ERR outline"
    expect send("SURVEY big 1 2 50 200 0,0 2000,0 0,2000") == "ERR large"
  })
}

// ## Listing photos

test "a photo is sharp only above the limit, and can be listed again" {
  with_field([], () => {
    for _ in 0..2 {
      expect send(Sample { ..sample("b", 0), sharpness: 51 }.line()) == "OK sharp"
      expect send(Sample { ..sample("A", 0), sharpness: 50 }.line()) == "OK blurry"
    }

    expect send("FILES field") == "OK 2\nA listed\nb listed"
  })
}

test "a name can't be used for other bytes, or again in another case" {
  with_field([sample("a", 0)], () => {
    expect send(Sample { ..sample("a", 0), contents: "other" }.line()) == "ERR conflict"
    expect send(Sample { ..sample("a", 0), name: "A" }.line()) == "ERR conflict"
  })
}

test "a copy of a file has to be described as the original was" {
  with_field([sample("a", 0)], () => {
    backup = Sample { ..sample("a", 0), name: "backup" }
    expect send(Sample { ..backup, north: 900 }.line()) == "ERR conflict"
    expect send(Sample { ..backup, last: 2 }.line()) == "ERR conflict"
    expect send(Sample { ..backup, sharpness: 99 }.line()) == "ERR conflict"
    expect send(backup.line()) == "OK sharp"
  })
}

test "a photo whose corners are out of order is refused" {
  with_field([], () => {
    expect send(sample("a", 0).line("0,0 400,100 400,0 0,100")) == "ERR outline"
    expect send("FILES field") == "OK 0"
  })
}

test "an outline that's repeated has to start at the same corner, and go the same way round" {
  a = Sample { name: "a", contents: "aaa" }
  outline = each("400,0 400,100 0,100 0,0", "0,100 400,100 400,0 0,0")
  with_field([a], () => {
    expect send(a.line(outline)) == "ERR conflict"
    expect send("SURVEY field 100 2 50 200 {outline}") == "ERR conflict"
  })
}

test "a checksum in upper case is the same checksum" {
  a = Sample { name: "a", contents: "aaa" }
  (lower, upper) = (helpers.checksum("aaa"), helpers.checksum("aaa").upper_ascii())
  with_field([a], () => {
    copied = Sample { ..a, name: "a2" }
    expect send(Sample { ..copied, east: 400 }.line().replace(lower, upper)) == "ERR conflict"
    expect send(copied.line().replace(lower, upper)) == "OK sharp"
    expect send("LISTED field 2\nNEXT field") == "OK\nSEND a 0 3"
    expect send_bytes(a.piece().replace(lower, upper)) == "OK verified"
    expect send("NEXT field") == "DONE refly"
  })
}
