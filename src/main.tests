// These tests run the real main on a simulated network, disk and clock.
import server/scenarios { checkpoint, power_loss, send_sigterm, start, write_bytes }

with scenarios

const tokens = "TOKENS=ann:ann-0123456789abcdef,bo:bo-0123456789abcdef"

// Starts the server, with Ann's crew signed in on the connection "ann".
fn with_server(scenario: fn()) {
  scenarios.run(main, settings: [tokens, "--listen", "127.0.0.1:8090"], () => {
    sign_in("ann")
    scenario()
  })
}

fn sign_in(connection: Str, crew: Str = "ann") {
  expect send("AUTH {crew}-0123456789abcdef", connection) == "OK"
}

// Sends a line on the named connection, which stays open. The reply is empty if there wasn't one.
fn send(line: Str, connection: Str = "ann") -> Text {
  write_bytes(connection, "{line}\n", 10s).bytes().utf8_lossy().trim_end()
}

// Four cells in a row, each 1 m square. Each needs two viewpoints, and a score above 50.
const field = "SURVEY field 100 2 50 200 0,0 400,0 400,100 0,100"

// ## Connections

test "nothing is run before a crew has signed in" {
  with_server(() => {
    for line in ["AUTH wrong", "AUTH", field] {
      reply = write_bytes(line, "{line}\n{field}\n", 1s)
      expect reply.bytes() == "ERR auth\n" and reply.is_closed()
    }
  })
}

test "a line that isn't a command closes the connection" {
  with_server(() => {
    reply = write_bytes("ann", "{each("HELLO", "", "x".repeat(9_000))}\n{field}\n", 1s)
    expect reply.bytes() == "ERR unknown\n" and reply.is_closed()
  })
}

test "a shutdown doesn't wait for an idle crew" {
  with_server(() => {
    since = checkpoint()
    send_sigterm()
    expect since.exit_codes() == [0]
    expect checkpoint().at - since.at < 1000
  })
}

// ## Surveys

test "a survey can be sent again, but not changed, even after a power failure" {
  with_server(() => {
    expect send(field) == "OK 4"
    power_loss()
    start([])
    sign_in("again")
    expect send(field.replace(" 50 ", " 40 "), "again") == "ERR conflict"
    expect send(field, "again") == "OK 4"
  })
}

test "each crew has its own surveys" {
  with_server(() => {
    sign_in("bo", "bo")
    expect send(field) == "OK 4"
    expect send(field.replace(" 50 ", " 40 "), "bo") == "OK 4"
  })
}

test "a survey's area can be any simple polygon that isn't too large" {
  with_server(() => {
    expect send("SURVEY ell 100 2 50 200 0,0 300,0 300,100 100,100 100,201 0,201") == "OK 5"
    expect send("SURVEY bow 100 2 50 200 0,0 300,0 0,300 300,300") == "ERR outline"
    expect send("SURVEY big 1 2 50 200 0,0 2000,0 0,2000") == "ERR large"
  })
}
