// Lowering a survey's sharpness limit.
import server/scenarios
import ./helpers {
  Sample, cell_sample, field_line, hazy_list, lose_power_and_sign_in, sample, send, send_bytes,
  sign_in, upload_each, with_field, with_list, with_one_cell,
}

with scenarios

test "a limit that's below a photo's score lets it close a hole" {
  photos = hazy_list()
  with_list(photos, () => {
    upload_each("NEXT field", photos[..2])
    expect send("NEXT field") == "DONE refly"
    expect send("LIMIT field 45") == "OK 0"
    expect send("REPORT field") == "OK refly 3 0 1 1\nstrip 300,0 400,100"
    expect send("LIMIT field 40") == "OK 1"
    expect send("REPORT field") == "OK uploading 3 1 0 0"
    upload_each("NEXT field", [photos[2]])
    expect send("NEXT field") == "DONE sufficient"
    expect send("REPORT field") == "OK sufficient 4 0 0 3\nphoto a\nphoto b\nphoto c"
  })
}

test "a limit can be repeated but not raised, and it's the survey's own after a power failure" {
  with_list(hazy_list(), () => {
    expect send("LIMIT field 50\nLIMIT field 51\nLIMIT field 39") == "OK 0\nERR conflict\nOK 2"
    lose_power_and_sign_in()
    expect send("LIMIT field 39\nLIMIT field 50") == "OK 0\nERR conflict"
    expect send(field_line()) == "ERR conflict"
    expect send(field_line(limit: 39)) == "OK 4"
    expect send(hazy_list()[3].line()) == "OK sharp"
    expect send("REPORT field") == "OK uploading 0 4 0 0"
  })
}

test "advice follows a lower limit at once" {
  photos = hazy_list()
  with_list(photos, () => {
    upload_each("NEXT field", photos[..2])
    expect send("RISK field 1") == "OK fly 0 0 0 0"
    expect send("LIMIT field 40") == "OK 1"
    expect send("RISK field 1") == "OK wait 1 1 1 1\nwatch 300,0 400,100"
    expect send("LIMIT field 0") == "OK 1"
    expect send("RISK field 1") == "OK leave 0 0 0 0"
    upload_each("NEXT field 1", [photos[2]])
    expect send("NEXT field 1") == "DONE sufficient"
  })
}

test "a photo that becomes sharp is counted once, and its lost copies stay lost" {
  photos = hazy_list()
  copied = Sample { ..photos[2], name: "c2" }
  with_list(photos + [copied], () => {
    expect send("LOST field c\nLOST field c2\nLIMIT field 40") == "OK\nOK\nOK 1"
    expect send("REPORT field") == "OK refly 0 3 1 1\nstrip 300,0 400,100"
    expect send("RETRY field c2") == "OK"
    upload_each("NEXT field", [photos[0], photos[1], copied])
    expect send("NEXT field") == "DONE sufficient"
  })
}

test "an upload under way keeps its pieces when the limit is lowered, and is finished first" {
  var photos = hazy_list()
  photos[0].contents = "a".repeat(100_000)
  photos[2].first = 0
  with_list(photos, () => {
    expect send("NEXT field") == "SEND a 0 65536"
    expect send_bytes(photos[0].piece(0)) == "OK more"
    expect send("LIMIT field 40") == "OK 1"
    expect send("NEXT field") == "SEND a 65536 34464"
    expect send_bytes(photos[0].piece(65_536)) == "OK verified"
    upload_each("NEXT field", [photos[2]])
    expect send("NEXT field") == "DONE sufficient"
  })
}

test "the limit can be lowered before the list is complete, and applies to later photos" {
  photos = hazy_list()
  with_field(photos[..2], () => {
    expect send("LIMIT field 40\nREPORT field") == "OK 0\nERR listing"
    expect send("{photos[2].line()}\n{photos[3].line()}") == "OK sharp\nOK blurry"
    expect send("LISTED field 4\nREPORT field") == "OK\nOK uploading 0 4 0 0"
  })
}

test "a limit that's refused, or is another survey's, changes nothing" {
  with_list(hazy_list(), () => {
    for args in ["", " -1", " 40.5", " 1000000001", " 40 40"] {
      expect send("LIMIT field{args}") == "ERR args"
    }

    sign_in("bo", "bo")
    expect send("LIMIT field 40", "bo") == "ERR missing"
    expect send(field_line("t")) == "OK 4"
    for photo in hazy_list() {
      expect send(Sample { ..photo, survey: "t" }.line()).starts_with("OK")
    }

    expect send("LISTED t 4") == "OK"
    expect send("LIMIT t 40") == "OK 1"
    expect send("REPORT field") == "OK refly 0 3 1 1\nstrip 300,0 400,100"
  })
}

test "a photo that becomes sharp isn't a second viewpoint beside its duplicate" {
  score = each(90, 45)
  with_one_cell(() => {
    expect send(cell_sample("a", east: 0, sharpness: score).line()).starts_with("OK")
    expect send(cell_sample("b", east: 200, sharpness: 45).line()) == "OK blurry"
    expect send("LISTED s 2\nLIMIT s 40") == "OK\nOK {if score == 90 { 1 } else { 2 }}"
    lose_power_and_sign_in()
    expect send("REPORT s") == "OK refly 0 0 1 1\nstrip 0,0 100,100"
    expect send(cell_sample("c", east: 201).line()) == "ERR ambiguous"
    expect send(cell_sample("d", east: 401).line()) == "OK sharp"
    expect send("LISTED s 3\nREPORT s") == "OK\nOK uploading 0 1 0 0"
  })
}

test "a limit that would make a photo ambiguous is refused whole, even if that photo is lost" {
  with_one_cell(() => {
    expect send(cell_sample("a", east: 0).line()) == "OK sharp"
    expect send(cell_sample("b", east: 400, sharpness: 45).line()) == "OK blurry"
    expect send(cell_sample("c", east: 200, sharpness: 40).line()) == "OK blurry"
    expect send("LISTED s 3\nLOST s c\nLIMIT s 39") == "OK\nOK\nERR ambiguous"
    expect send("REPORT s") == "OK refly 0 0 1 1\nstrip 0,0 100,100"
    expect send(cell_sample("b", east: 400, sharpness: 45).line()) == "OK blurry"

    expect send("LIMIT s 40\nLIMIT s 39") == "OK 1\nERR ambiguous"
    upload_each("NEXT s", [cell_sample("a", east: 0), cell_sample("b", east: 400)])
    expect send("NEXT s") == "DONE sufficient"
  })
}

test "a blurry photo between two sharp ones blocks any limit below its score, lost or not" {
  (a, b) = (sample("a", 0), Sample { ..sample("b", 0), east: 400 })
  with_field([], () => {
    for photo in [a, b] { expect send(photo.line()) == "OK sharp" }
    expect send(Sample { ..sample("c", 0), east: 200, sharpness: 45 }.line()) == "OK blurry"
    expect send("LISTED field 3\nLIMIT field 40") == "OK\nERR ambiguous"
    expect send("LOST field c\nLIMIT field 40") == "OK\nERR ambiguous"
    expect send("LIMIT field 45\nREPORT field") == "OK 0\nOK uploading 0 4 0 0"
  })
}
