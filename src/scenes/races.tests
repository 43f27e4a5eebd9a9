// Requests that arrive at once, on several connections.
import tasks
import server/scenarios { read_file, set_disk_fault }
import ./helpers {
  Sample, field_line, hazy_list, large_sample, sample, send, send_bytes, sign_in, with_field,
  with_list,
}

with scenarios

test "when two connections send the same piece at once, it's added once" {
  a = large_sample("a", 0)
  with_list([a], () => {
    sign_in("other")
    expect send("NEXT field") == "SEND a 0 65536"
    replies =
      simulate(only: [], () => tasks.map(["ann", "other"], name => send_bytes(a.piece(), name)))
    expect replies.sorted() == ["ERR unwanted", "OK more"]
    expect send("NEXT field") == "SEND a 65536 65536"
  })
}

test "a last piece that's sent on many connections at once isn't saved once for each" {
  a = Sample { ..sample("a", 0), contents: "the bytes of a photo" }
  with_list([a], () => {
    connections = List.filled_by(8, number => "ann-{number}")
    for name in connections { sign_in(name) }
    expect send("NEXT field") == "SEND a 0 20"
    set_disk_fault(:slow(100ms))
    replies = tasks.map(connections, name => send_bytes(a.piece(), name))
    expect replies.count(reply => reply == "OK verified") == 1
    expect replies.count(reply => reply == "ERR unwanted") == 7
    expect scenarios.count_writes_containing(a.contents) <= 2
  })
}

test "clearing away one upload's pieces never takes the next one's" {
  (a, b) = (large_sample("a", 0), large_sample("b", 900))
  with_list([a, b], () => {
    sign_in("other")
    expect send("NEXT field") == "SEND a 0 65536"
    expect send_bytes(a.piece(0) + a.piece(65_536) + "LOST field a\n") == "OK more\nOK more\nOK"
    _ = simulate(
      only: [],
      () => tasks.map(["ann", "other"], name => send_bytes("NEXT field\n{b.piece()}", name)),
    )
    expect send_bytes(b.piece(65_536) + b.piece(131_072)) == "OK more\nOK verified"
  })
}

test "clearing away our pieces, while another crew uploads the same file, leaves theirs" {
  a = large_sample("a", 0)
  with_list([a], () => {
    sign_in("bo", "bo")
    expect send("{field_line()}\n{a.line()}\nLISTED field 1", "bo") == "OK 4\nOK sharp\nOK"
    for crew in ["ann", "bo"] {
      expect send_bytes("NEXT field\n{a.piece(0)}", crew) == "SEND a 0 65536\nOK more"
    }

    replies =
      tasks.all(() => send("LOST field a\nNEXT field"), () => send_bytes(a.piece(65_536), "bo"))
    expect replies == ("OK\nDONE refly", "OK more")
    expect send_bytes(a.piece(131_072), "bo") == "OK verified"
    expect read_file("data/photos/bo/field/a") == a.contents
  })
}

test "when good and bad bytes race to finish a file, the bad ones are never kept" {
  a = sample("a", 0)
  head_start = each(0ms, 350ms, 700ms)  // Without one, the bad bytes win, as they aren't synced.
  with_list([a], () => {
    sign_in("other")
    expect send("NEXT field") == "SEND a 0 1"
    set_disk_fault(:slow(100ms))
    replies = simulate(
      only: [],
      () => tasks.all(
        () => send_bytes(a.piece()),
        () => {
          scenarios.wait(head_start)
          send_bytes(Sample { ..a, contents: "?" }.piece(), "other")
        },
      ),
    )
    if send("FILES field") == "OK 1\na verified" {
      expect replies == ("OK verified", "ERR unwanted")
      expect read_file("data/photos/ann/field/a") == "a"
    } else {
      expect replies == ("ERR unwanted", "OK corrupt")
      expect read_file("data/photos/ann/field/a") != "?"
    }
  })
}

test "two photos from one spot that are listed at once share a viewpoint" {
  with_field([], () => {
    sign_in("other")
    replies = simulate(
      only: [],
      () => tasks.map(["ann", "other"], name => send(sample(name, 0).line(), name)),
    )
    expect replies == ["OK sharp", "OK sharp"]
    expect send("LISTED field 2") == "OK"
    expect send("NEXT field") == "SEND ann 0 3"
    expect send("REPORT field") == "OK refly 0 0 4 1\nstrip 0,0 400,100"
  })
}

test "when two photos that can't both be listed arrive at once, one is refused" {
  with_field([sample("a", 0)], () => {
    sign_in("other")
    replies = simulate(
      only: [],
      () => tasks.all(
        () => send(sample("b", -200).line()),
        () => send(sample("c", 200).line(), "other"),
      ),
    )
    kept = if replies.0 == "OK sharp" { "b" } else { "c" }
    expect [replies.0, replies.1].sorted() == ["ERR ambiguous", "OK sharp"]
    expect send("FILES field") == "OK 2\na listed\n{kept} listed"
  })
}

test "a photo that's listed as the limit is lowered is called sharp, or else is counted by LIMIT" {
  with_field([], () => {
    sign_in("other")
    (listed, lowered) = simulate(
      only: [],
      () => tasks.all(
        () => send(Sample { ..sample("a", 0), sharpness: 45 }.line()),
        () => send("LIMIT field 40", "other"),
      ),
    )
    expect (listed, lowered) is ("OK sharp", "OK 0") | ("OK blurry", "OK 1")
  })
}

test "when two limits arrive at once, the lower one stands, and no photo is counted twice" {
  with_list(hazy_list(), () => {
    sign_in("other")
    replies = simulate(
      only: [],
      () => tasks.all(() => send("LIMIT field 40"), () => send("LIMIT field 39", "other")),
    )
    expect replies is ("OK 1", "OK 1") | ("ERR conflict", "OK 2")
    expect send(field_line(limit: 39)) == "OK 4"
  })
}
