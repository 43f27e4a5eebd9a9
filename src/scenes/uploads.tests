// Sending a file's pieces, and what becomes of the file.
import server/scenarios { read_file }
import ./helpers { Sample, large_sample, sample, send, send_bytes, with_list }

with scenarios

test "a photo counts once its last piece is verified, and spare photos aren't asked for" {
  (a, b) = (large_sample("a", 0), sample("b", 900))
  with_list([a, b, sample("b-burst", 910), sample("spare", 1800, last: 2)], () => {
    expect send("NEXT field") == "SEND b 0 1"
    expect send_bytes(b.piece()) == "OK verified"
    expect send("NEXT field") == "SEND a 0 65536"
    expect send_bytes(a.piece(0)) == "OK more"
    expect send_bytes(a.piece(65_536)) == "OK more"
    expect send("REPORT field") == "OK uploading 0 4 0 0"
    expect read_file("data/photos/ann/field/a") is none

    expect send("NEXT field") == "SEND a 131072 8"
    expect send_bytes(a.piece(131_072)) == "OK verified"
    expect send("NEXT field") == "DONE sufficient"
    expect send("REPORT field") == "OK sufficient 4 0 0 2\nphoto a\nphoto b"
    expect read_file("data/photos/ann/field/a") == a.contents
    expect send("{each("LOST", "RETRY")} field a") == "ERR conflict"
  })
}

test "a piece that's damaged, short or out of turn is refused, and isn't held against the file" {
  (a, b) = (large_sample("a", 0), large_sample("b", 900))
  with_list([a, b], () => {
    expect send_bytes(a.piece(0)) == "ERR unwanted"
    expect send("NEXT field") == "SEND a 0 65536"
    expect send_bytes(a.piece(0).replace("\na1", "\n??")) == "ERR damaged"
    expect send_bytes(a.piece(65_536)) == "ERR unwanted"
    expect send_bytes(b.piece(0)) == "ERR unwanted"
    expect send_bytes(Sample { ..a, contents: "a1" }.piece()) == "ERR unwanted"
    expect send_bytes(a.piece(0)) == "OK more"
    expect send_bytes(a.piece(0)) == "ERR unwanted"
    expect send_bytes(a.piece(65_536)) == "OK more"
    expect send_bytes(a.piece(131_072)) == "OK verified"
  })
}

test "a corrupt file is planned around, and only what nothing else shows is flown again" {
  (a, b, c) = (sample("a", 0), sample("b", 900), sample("c", 1800, last: 2))
  with_list([a, b, c], () => {
    expect send("NEXT field") == "SEND a 0 1"
    expect send_bytes(Sample { ..a, contents: "?" }.piece()) == "OK corrupt"
    expect read_file("data/photos/ann/field/a") is none
    expect send("REPORT field") == "OK refly 0 3 1 1\nstrip 300,0 400,100"
    for photo in [b, c] {
      expect send("NEXT field") == "SEND {photo.name} 0 1"
      expect send_bytes(photo.piece()) == "OK verified"
    }

    expect send("NEXT field") == "DONE refly"

    second_flight = sample("d", 2700, first: 3)
    expect send(second_flight.line()) == "OK sharp"
    expect send("LISTED field 4") == "OK"
    expect send("NEXT field") == "SEND d 0 1"
    expect send_bytes(second_flight.piece()) == "OK verified"
    expect send("REPORT field") == "OK sufficient 4 0 0 3\nphoto b\nphoto c\nphoto d"
  })
}

test "a copy is asked for if the original is corrupt, and only then" {
  a = sample("a", 0)
  with_list([a, Sample { ..a, name: "b" }, Sample { ..a, name: "c" }], () => {
    expect send("NEXT field") == "SEND a 0 1"
    expect send_bytes(Sample { ..a, contents: "?" }.piece()) == "OK corrupt"
    expect send("NEXT field") == "SEND b 0 1"
    expect send_bytes(Sample { ..a, name: "b" }.piece()) == "OK verified"
    expect send("RETRY field a") == "OK"
    expect send("NEXT field") == "DONE refly"
    expect send("FILES field") == "OK 3\na listed\nb verified\nc listed"
  })
}

test "a file that was misread once starts again from its first piece" {
  a = large_sample("a", 0)
  with_list([a], () => {
    expect send("NEXT field") == "SEND a 0 65536"
    expect send_bytes(Sample { ..large_sample("x", 0), name: "a" }.piece(0)) == "OK more"
    expect send_bytes(a.piece(65_536) + a.piece(131_072)) == "OK more\nOK corrupt"
    expect send("RETRY field a") == "OK"
    expect send("NEXT field") == "SEND a 0 65536"
    expect send_bytes(a.piece(0) + a.piece(65_536) + a.piece(131_072))
      == "OK more\nOK more\nOK verified"
  })
}

test "an upload keeps its pieces when another file is lost, offered again or listed" {
  (a, b) = (large_sample("a", 0), sample("b", 900, last: 0))
  with_list([a, b], () => {
    expect send("NEXT field") == "SEND a 0 65536"
    expect send_bytes(a.piece(0)) == "OK more"
    for request in ["LOST field b", "RETRY field b", "RETRY field a", sample("c", 1800).line()] {
      expect send(request).starts_with("OK")
      expect send("NEXT field") == "SEND a 65536 65536"
    }

    expect send_bytes(a.piece(65_536) + a.piece(131_072)) == "OK more\nOK verified"
  })
}
