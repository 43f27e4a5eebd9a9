// Signing in, what closes a connection, and the limit on long replies.
import server/scenarios { checkpoint, send_sigterm, write_bytes }
import ../main
import ./helpers {
  Sample, add_comb, field_line, sample, send, send_bytes, send_without_reading, sign_in, with_field,
  with_list, with_server,
}

with scenarios

// ## Signing in

test "nothing is run before a crew has signed in" {
  with_server(() => {
    for line in ["AUTH wrong", "AUTH", "POST / HTTP/1.1", field_line()] {
      reply = write_bytes(line, "{line}\n{field_line()}\n", 1s)
      expect reply.bytes() == "ERR auth\n" and reply.is_closed()
    }
  })
}

// Starts a server with these tokens, and checks its reply to a connection's first line.
fn expect_sign_in(tokens: Str, line: Str, expected: Str) {
  main.run_scene(["TOKENS={tokens}", "--listen", "127.0.0.1:8090"], () => {
    expect send(line) == expected
  })
}

test "a token is all of the line after AUTH, without the white space around it" {
  (line, expected) = each(
    ("AUTH correct horse battery staple", "OK"),
    ("AUTH correct horse battery staple\r", "OK"),
    ("AUTH correct horse battery", "ERR auth"),
    ("AUTH correct  horse battery staple", "ERR auth"),
    ("AUTH bob-0123456789abcdef", "OK"),
    ("AUTH  bob-0123456789abcdef ", "OK"),
    (" AUTH\tbob-0123456789abcdef", "OK"),
    ("AUTH bob-0123456789abcdef x", "ERR auth"),
    ("AUTHbob-0123456789abcdef", "ERR auth"),
    ("AUTH", "ERR auth"),
  )

  expect_sign_in("ann:correct horse battery staple,bob:bob-0123456789abcdef", line, expected)
}

// The server doesn't start with a token that has a tab or a line break.
const token_parts: List<Str> = [" ", "  ", "a", "AUTH", ":", "é", "\u{a0}", "=", " HTTP/1.1"]

test "any token that the server starts with signs in, and its words spaced otherwise don't" (
  parts: List<u8>,
) {
  drawn = parts.first_items(8).map(part => token_parts[part % token_parts.size]).join("")
  token = "0123456789abcdef{drawn}".trim()
  respaced = token.words().list().join(" ")
  main.run_scene(["TOKENS=ann:{token}", "--listen", "127.0.0.1:8090"], () => {
    expect send("AUTH {token}") == "OK"
    expect send("AUTH\t {token} \r", "padded") == "OK"
    expect send("AUTH {respaced}", "respaced") == if respaced == token { "OK" } else { "ERR auth" }
  })
}

test "a token can sign in though its line looks like an HTTP request's" {
  expect_sign_in("ann:0123456789abcdef HTTP/1.1", "AUTH 0123456789abcdef HTTP/1.1", "OK")
}

test "the longest token that can sign in has 8,187 bytes" {
  (size, expected) = each((8_187, "OK"), (8_188, "ERR unknown"))
  token = "x".repeat(size)
  expect_sign_in("ann:{token}", "AUTH {token}{each("", "\r")}", expected)
}

// ## Closing

test "a line that isn't a command closes the connection" {
  with_server(() => {
    reply = write_bytes("ann", "{each("HELLO", "", "x".repeat(9_000))}\n{field_line()}\n", 1s)
    expect reply.bytes() == "ERR unknown\n" and reply.is_closed()
  })
}

test "a second AUTH, or a command in lower case, isn't a command" {
  with_field([], () => {
    reply = write_bytes("ann", "{each("AUTH bo-0123456789abcdef", "files field")}\n", 1s)
    expect reply.bytes() == "ERR unknown\n" and reply.is_closed()
  })
}

test "the bytes after a bad PIECE line aren't run as commands" {
  with_list([sample("a", 0)], () => {
    start = each("field a 0 65537", "field a 0 0", "field a -1 13", "Field a 0 13")
    reply = write_bytes("ann", "PIECE {start} {helpers.checksum("")}\nLOST field a\n", 1s)
    expect reply.bytes() == "ERR unknown\n" and reply.is_closed()
  })
}

test "a shutdown doesn't wait for an idle crew" {
  with_server(() => {
    since = checkpoint()
    send_sigterm()
    expect since.exit_codes() == [0]
    expect checkpoint().at - since.at < 1000
  })
}

type Outage = between_requests | in_a_line | in_a_piece | in_a_reply

test "a link may go quiet for five minutes at any point, and no longer" {
  a = sample("a", 0)
  (outage, length) = (each(Outage.all), each(290s, 310s))
  with_list([a], () => {
    expect send("NEXT field") == "SEND a 0 1"
    (request, reply) = if outage is :in_a_reply {
      ("REPORT comb\n", add_comb("ann"))
    } else {
      (a.piece(), "OK verified")
    }

    sent = match outage {
      :between_requests => 0
      :in_a_line => 9
      :in_a_piece => request.size - 1
      :in_a_reply => request.size
    }

    send_without_reading(request[..sent], "ann")
    scenarios.wait(length)
    expect (send_bytes(request[sent..]) == reply) == (length < 5m)
  })
}

// ## Long replies

test "a crew can leave only eight long replies unread, and other crews still get theirs" {
  with_server(() => {
    sign_in("bo", "bo")
    report = add_comb("ann")
    stalled = List.filled_by(8, number => "ann-{number}")
    for name in stalled {
      sign_in(name)
      send_without_reading("REPORT comb\n", name)
    }

    expect send("NEXT comb") == "DONE refly"
    expect send("REPORT comb") == "ERR down"
    expect add_comb("bo") == report

    for name in stalled { expect send_bytes("", name) == report }
    expect send("REPORT comb", "ann-0") == report
  })
}

test "a long list of cells to watch counts among a crew's eight long replies" {
  everywhere = "0,0 1000000000,0 1000000000,1000000000 0,1000000000"
  with_server(() => {
    strips = add_comb("ann").lines()[1..].join("\n")
    for photo in [sample("a", 0), Sample { ..sample("b", 0), east: 900 }] {
      expect send(Sample { ..photo, survey: "comb" }.line(everywhere)) == "OK sharp"
    }

    expect send("LISTED comb 2") == "OK"
    expect send("RISK comb 1").cut('\n').1 == strips.replace("strip", "watch")
    for number in 0..8 {
      sign_in("ann-{number}")
      send_without_reading("RISK comb 1\n", "ann-{number}")
    }

    expect send("REPORT comb").starts_with("OK uploading")
    expect send("RISK comb 1") == "ERR down"
  })
}
