// Starts the built server, and talks to it as a crew does. The test runner sets PROGRAM and PORT.
import codec
import exec
import net
import settings
import sha256

pub fn verify(holds: Bool, what: Str) {
  if not holds { panic("this didn't hold: {what}") }
}

pub fn checksum(bytes: [u8]) -> Text { codec.hex(sha256.sha256(bytes)) }

// Dropping this kills the server.
pub type Link { server: exec.Child, socket: net.Conn, unread: List<u8> = [] }

pub fn start() -> Link {
  program = Env.get("PROGRAM") else panic("PROGRAM isn't set")
  port = settings.port("PORT") else panic("PORT isn't set")
  command = exec.any_program(program, ["--listen", "127.0.0.1:{port}"])
  tokens = exec.EnvVar { name: "TOKENS", value: "ann:ann-0123456789abcdef" }
  :started(server) = exec.start(command, exec.Start {
    output: :pipe,
    error: :inherit,
    settings: [tokens],
  }) else panic("the server didn't start")

  verify(Exec.stream(server, :output)?.next() is not none, "the server listens")

  var link = Link { server, socket: net.connect("127.0.0.1", port) }
  link.expect_reply("AUTH ann-0123456789abcdef", "OK")
  link
}

pub fn Link.kill(take self) { _ = exec.stop(@server, :kill, 10s) }

pub fn Link.stop(take self) {
  verify(exec.stop(@server, :term, 30s) is :exited(0), "the server stops cleanly")
}

pub fn Link.read_line(edit self) -> Text {
  loop {
    if @unread.find('\n') is some(end) {
      line = @unread[..end].utf8_lossy()
      @unread.remove_range(0, end + 1)
      return line
    }

    @unread.append(@socket.next() else panic("the server closed the connection"))
  }
}

pub fn Link.ask(edit self, line: Str) -> Text {
  @socket.add("{line}\n")
  @read_line()
}

pub fn Link.expect_reply(edit self, line: Str, expected: Str) {
  reply = @ask(line)
  verify(reply == expected, "{line} gets {expected}, and not {reply}")
}

pub fn Link.send_piece(edit self, survey: Str, name: Str, offset: Int, bytes: [u8]) -> Text {
  @socket.add(concat(["PIECE {survey} {name} {offset} {bytes.size} {checksum(bytes)}\n", bytes]))
  @read_line()
}

// Returns the report's first line, and the lines after it.
pub fn Link.report(edit self, survey: Str) -> (Text, List<Text>) {
  summary = @ask("REPORT {survey}")
  count = summary.words().last()?.to_int() else panic("no report: {summary}")
  var lines = List<Text>()
  for _ in 0..count { lines.push(@read_line()) }
  (summary, lines)
}
