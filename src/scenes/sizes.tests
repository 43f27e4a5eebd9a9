// Correcting the size that a photo was listed with.
import tasks
import server/scenarios { read_file }
import ./helpers {
  Sample, lose_power_and_sign_in, send, send_bytes, sign_in, upload_each, with_field, with_list,
}

with scenarios

// Two photos of the whole field, from different viewpoints.
fn two_photos() -> (Sample, Sample) {
  (Sample { name: "a", contents: "aaa" }, Sample { name: "b", contents: "bbbbb", east: 400 })
}

test "a photo that was corrupt for its wrong size can be corrected, and sent after a crash" {
  (a, b) = two_photos()
  with_field([], () => {
    expect send(a.with_size(2).line()) == "OK sharp"
    expect send(b.line()) == "OK sharp"
    expect send("LISTED field 2\nNEXT field") == "OK\nSEND a 0 2"
    expect send(a.line()) == "ERR conflict"
    expect send_bytes(a.with_size(2).piece()) == "OK corrupt"
    expect send(a.line()) == "OK sharp"
    expect send("REPORT field") == "OK refly 0 0 4 1\nstrip 0,0 400,100"

    lose_power_and_sign_in()
    expect send("RETRY field a\nRISK field 1") == "OK\nOK wait 4 2 8 1\nwatch 0,0 400,100"
    upload_each("NEXT field", [a, b])
    expect send("NEXT field") == "DONE sufficient"
    expect send(a.with_size(2).line()) == "ERR conflict"
  })
}

test "a new copy corrects the size of every copy, once none of them is listed" {
  (a, b) = two_photos()
  with_field([], () => {
    for name in ["a", "a2"] {
      expect send(Sample { ..a, name }.with_size(4).line()) == "OK sharp"
    }

    expect send(b.line()) == "OK sharp"
    expect send("LISTED field 3\nLOST field a") == "OK\nOK"
    expect send(a.line()) == "ERR conflict"
    expect send("LOST field a2") == "OK"
    expect send(Sample { ..a, sharpness: 91 }.line()) == "ERR conflict"
    expect send(Sample { ..a, name: "a3" }.line()) == "OK sharp"
    expect send("NEXT field") == "ERR listing"
    expect send("RETRY field a2\nLISTED field 4\nNEXT field") == "OK\nOK\nSEND a2 0 3"
  })
}

test "a file whose size is corrected partway through its upload starts again" {
  a = Sample { name: "a", contents: "0123456789".repeat(7_000) }
  with_field([], () => {
    expect send(a.with_size(200_000).line()) == "OK sharp"
    expect send("LISTED field 1\nNEXT field") == "OK\nSEND a 0 65536"
    expect send_bytes(a.piece(0)) == "OK more"
    expect send("LOST field a") == "OK"
    expect send(a.line()) == "OK sharp"
    expect send("RETRY field a\nNEXT field") == "OK\nSEND a 0 65536"
    expect send_bytes(a.piece(0)) == "OK more"
    expect send("NEXT field") == "SEND a 65536 4464"
    expect send_bytes(a.piece(65_536)) == "OK verified"
    expect read_file("data/photos/ann/field/a") == a.contents
  })
}

test "a PHOTO that's refused for its name corrects nothing" {
  (a, b) = two_photos()
  with_field([], () => {
    expect send(a.with_size(2).line()) == "OK sharp"
    expect send(b.line()) == "OK sharp"
    expect send("LISTED field 2\nLOST field a") == "OK\nOK"
    expect send(Sample { ..a, name: each("A", "b") }.line()) == "ERR conflict"
    expect send("RETRY field a\nNEXT field") == "OK\nSEND a 0 2"
  })
}

test "when a size is corrected as its file is offered again, NEXT asks for the size that stands" {
  (a, _) = two_photos()
  with_field([], () => {
    sign_in("other")
    expect send(a.with_size(2).line()) == "OK sharp"
    expect send("LISTED field 1\nLOST field a") == "OK\nOK"
    replies = simulate(
      only: [],
      () => tasks.all(() => send("RETRY field a\nNEXT field"), () => send(a.line(), "other")),
    )
    expect replies is ("OK\nSEND a 0 3", "OK sharp") | ("OK\nSEND a 0 2", "ERR conflict")
  })
}

test "a blurry photo's size can be corrected twice, and it stays lost as it becomes sharp" {
  (sharp_a, b) = two_photos()
  a = Sample { ..sharp_a, sharpness: 45 }
  with_field([], () => {
    expect send("{a.with_size(9).line()}\n{b.line()}") == "OK blurry\nOK sharp"
    expect send("LISTED field 2\nLOST field a") == "OK\nOK"
    for size in [7, 3] { expect send(a.with_size(size).line()) == "OK blurry" }
    expect send("LIMIT field 40") == "OK 1"
    expect send("FILES field") == "OK 2\na lost\nb listed"
    expect send("RETRY field a\nNEXT field") == "OK\nSEND a 0 3"
  })
}

test "a size can be corrected while another file is being uploaded, which keeps its pieces" {
  (a, small_b) = two_photos()
  b = Sample { ..small_b, contents: "b".repeat(70_000) }
  with_list([a.with_size(2), b], () => {
    expect send("LOST field a\nNEXT field") == "OK\nSEND b 0 65536"
    expect send_bytes(b.piece(0)) == "OK more"
    expect send(a.line()) == "OK sharp"
    expect send("RETRY field a\nRISK field 1") == "OK\nOK wait 4 2 4467 1\nwatch 0,0 400,100"
    expect send("NEXT field") == "SEND b 65536 4464"
  })
}
