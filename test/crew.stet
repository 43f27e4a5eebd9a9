// Starts the built server, and talks to it as a crew does. The test runner sets PROGRAM and PORT.
import codec
import exec
import net
import settings
import sha256

// `RISK` and `NEXT` are promised to take less than this at a survey's limits.
pub const promised_time = 3s

// Times vary about twofold between runs, so a request that needs longer only keeps that by luck.
pub const safe_time = promised_time / 2

// Of a crew or a survey.
pub const longest_name: Literal = "abcdefghijabcdefghijabcdefghijabcdefghijabcdefghijabcdefghijabcdefghijabcdefghijabcdefghijabcdefghij"

// Each crew's token is its name, a hyphen and this.
const secret: Literal = "0123456789abcdef"

pub fn verify(holds: Bool, what: Str) {
  if holds { return }
  Console.print("this didn't hold: {what}")  // A panic's message would leave the text out.
  panic("a check failed")
}

pub fn checksum(bytes: [u8]) -> Text { codec.hex(sha256.sha256(bytes)) }

fn server_port() -> net.Port { settings.port("PORT") else panic("PORT isn't set") }

// Dropping this kills it.
pub type Server { process: exec.Child }

pub fn start() -> Server {
  program = Env.get("PROGRAM") else panic("PROGRAM isn't set")
  command = exec.any_program(program, ["--listen", "127.0.0.1:{server_port()}"])
  tokens = exec.EnvVar {
    name: "TOKENS",
    value: "ann:ann-{secret},bo:bo-{secret},{longest_name}:{longest_name}-{secret}",
  }

  :started(process) = exec.start(command, exec.Start {
    output: :pipe,
    error: :inherit,
    settings: [tokens],
  }) else panic("the server didn't start")

  verify(Exec.stream(process, :output)?.next() is not none, "the server listens")
  Server { process }
}

pub fn Server.kill(take self) { _ = exec.stop(@process, :kill, 10s) }

pub fn Server.stop(take self) {
  verify(exec.stop(@process, :term, 30s) is :exited(0), "the server stops cleanly")
}

pub type Link { socket: net.Conn, unread: List<u8> = [] }

pub fn sign_in(crew: Str) -> Link {
  var link = Link { socket: net.connect("127.0.0.1", server_port()) }
  link.expect_reply("AUTH {crew}-{secret}", "OK")
  link
}

pub fn Link.read_line(edit self) -> Text {
  loop {
    if @unread.find('\n') is some(end) {
      line = @unread[..end].utf8_lossy()
      @unread.remove_range(0, end + 1)
      return line
    }

    @unread.append(@socket.next() else panic("the server closed the connection"))
  }
}

pub fn Link.send(self, line: Str) { @socket.add("{line}\n") }

pub fn Link.ask(edit self, line: Str) -> Text {
  @send(line)
  @read_line()
}

pub fn Link.expect_reply(edit self, line: Str, expected: Str) {
  reply = @ask(line)
  verify(reply == expected, "{line} gets {expected}, and not {reply}")
}

// The same, for a request that can't be tried again, and has to be answered within `limit`.
pub fn Link.expect_in_time(edit self, line: Str, expected: Str, limit: Duration) {
  began = Clock.monotonic()
  @expect_reply(line, expected)
  took = Clock.monotonic() - began
  Console.print("{line} took {took}")
  verify(took < limit, "{line} takes under {limit}")
}

// Like `ask`, where the reply has to come within `limit`.
pub fn Link.ask_once_in_time(edit self, line: Str, limit: Duration) -> Text {
  began = Clock.monotonic()
  reply = @ask(line)
  took = Clock.monotonic() - began
  verify(took < limit, "{line} takes under {limit}, and not {took}")
  reply
}

pub fn Link.send_piece(edit self, survey: Str, name: Str, offset: Int, bytes: [u8]) -> Text {
  @socket.add(concat(["PIECE {survey} {name} {offset} {bytes.size} {checksum(bytes)}\n", bytes]))
  @read_line()
}

// Returns the first line of a report or of advice, and the lines after it.
pub fn Link.ask_for_lines(edit self, request: Str) -> (Text, List<Text>) {
  summary = @ask(request)
  count = summary.words().last()?.to_int() else panic("no lines: {summary}")
  var lines = List<Text>()
  for _ in 0..count { lines.push(@read_line()) }
  (summary, lines)
}

pub fn Link.report(edit self, survey: Str) -> (Text, List<Text>) {
  @ask_for_lines("REPORT {survey}")
}

// Returns the whole reply, which has to come within `limit`. Other scripts run at the same
// time, so it gets three tries. Any upload that it starts is ended, so that each try makes a plan.
pub fn Link.ask_in_time(edit self, request: Str, limit: Duration) -> Text {
  [verb, survey, ..] = request.words().list() else panic("not a request: {request}")
  for _ in 0..3 {
    began = Clock.monotonic()
    (reply, lines) = if verb == "NEXT" {
      (@ask(request), List<Text>())
    } else {
      @ask_for_lines(request)
    }

    took = Clock.monotonic() - began
    Console.print("{request} took {took}")
    if reply.words().list() is ["SEND", name, ..] {
      @expect_reply("LOST {survey} {name}", "OK")
      @expect_reply("RETRY {survey} {name}", "OK")
    }

    if took < limit { return ([reply] + lines).join("\n") }
  }

  panic("a request was too slow")
}
