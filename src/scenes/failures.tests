// What survives a dropped link, a crash, a power failure or a fault of the disk.
import server/scenarios { close, power_loss, read_file, set_disk_fault, start, write_bytes }
import ./helpers { Sample, field_line, large_sample, sample, send, send_bytes, sign_in, with_list }

with scenarios

test "an upload goes on from its last confirmed piece after a dropped link or a power failure" {
  a = large_sample("a", 0)
  with_list([a], () => {
    expect send("NEXT field") == "SEND a 0 65536"
    expect send_bytes(a.piece(0) + a.piece(65_536)[..1_000]) == "OK more"
    close("ann")
    sign_in("ann")
    expect send("NEXT field") == "SEND a 65536 65536"
    expect send_bytes(a.piece(65_536)) == "OK more"

    power_loss()
    start([])
    sign_in("again")
    expect send("NEXT field", "again") == "SEND a 131072 8"
    expect send_bytes(a.piece(131_072), "again") == "OK verified"
    power_loss()
    expect read_file("data/photos/ann/field/a") == a.contents
  })
}

test "a piece that's still being saved when its link drops is added once" {
  a = large_sample("a", 0)
  with_list([a], () => {
    expect send("NEXT field") == "SEND a 0 65536"
    set_disk_fault(:slow(2s))
    expect write_bytes("ann", a.piece(0), 100ms).bytes() == ""
    close("ann")
    sign_in("again")
    expect send("NEXT field", "again") == "SEND a 0 65536"
    expect send_bytes(a.piece(0), "again") == "ERR unwanted"
    expect send("NEXT field", "again") == "SEND a 65536 65536"
  })
}

test "a full disk isn't blamed on the photo" {
  a = sample("a", 0)
  with_list([a], () => {
    expect send("NEXT field") == "SEND a 0 1"
    set_disk_fault(:full)
    expect send_bytes(a.piece()) == "ERR down"
    set_disk_fault(:ok)
    sign_in("again")
    expect send_bytes(a.piece(), "again") == "OK verified"
  })
}

// Uploads a file of two pieces with faults, then finishes it without them, and cuts the power.
fn upload_with_faults(replay: Str = "") {
  a = Sample { ..sample("a", 0), contents: "x".repeat(65_536) + "y" }
  with_list([a], () => {
    expect send("NEXT field") == "SEND a 0 65536"
    replies = simulate(replay: replay, () => send_bytes(a.piece(0) + a.piece(65_536)))
    scenarios.wait(10s)  // A request may still be saving after its connection has gone.

    sign_in("again")
    requests = ["SEND a 0 65536", "SEND a 65536 1", "DONE refly"]
    kept =
      requests.find(send("NEXT field", "again")) else panic("the server asked for something else")
    expect kept >= replies.count("OK")
    if kept == 0 { expect send_bytes(a.piece(0), "again") == "OK more" }
    if kept <= 1 { expect send_bytes(a.piece(65_536), "again") == "OK verified" }
    expect send("FILES field", "again") == "OK 1\na verified"

    power_loss()
    expect read_file("data/photos/ann/field/a") == a.contents
  })
}

// This runs many times, with a crash, a power loss or a disk fault at each write in turn.
test "whatever fails, a good photo ends up verified and whole, and no confirmed piece is lost" {
  set_time_limit(120s)
  upload_with_faults()
}

test "a photo survives though the try that made its folder didn't sync it" {
  upload_with_faults(replay: "cancel(Disk.sync_yielding, 3), task_panic(Disk.sync, 1)")
}

test "whatever fails as the limit is lowered, it's all done or not at all, and no piece is lost" {
  set_time_limit(120s)
  a = Sample { ..sample("a", 0), contents: "x".repeat(65_536) + "y" }
  with_list([a, Sample { ..sample("burst", 200), sharpness: 45 }], () => {
    expect send_bytes("NEXT field\n{a.piece(0)}") == "SEND a 0 65536\nOK more"
    reply = simulate(() => send("LIMIT field 40"))
    scenarios.wait(10s)  // A request may still be saving after its connection has gone.

    sign_in("again")
    was_lowered = send(field_line(), "again") == "ERR conflict"
    expect was_lowered or not reply.starts_with("OK")
    expect send("LIMIT field 40", "again") == if was_lowered { "OK 0" } else { "OK 1" }
    expect send("REPORT field", "again") == "OK refly 0 0 4 1\nstrip 0,0 400,100"
    expect send(sample("c", 201).line(), "again") == "ERR ambiguous"
    expect send("NEXT field", "again") == "SEND a 65536 1"
    expect send_bytes(a.piece(65_536), "again") == "OK verified"
  })
}
