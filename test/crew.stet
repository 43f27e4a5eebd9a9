// Starts the built server, and talks to it as a crew does. The test runner sets PROGRAM and PORT.
import codec
import exec
import net
import settings
import sha256

// `RISK` and `NEXT` are promised to take less than this at a survey's limits.
pub const promised_time = 3s

// Times vary about twofold between runs, so a request that needs longer only keeps that by luck.
pub const safe_time = promised_time / 2

// Of a crew or a survey.
pub const longest_name: Literal = "abcdefghijabcdefghijabcdefghijabcdefghijabcdefghijabcdefghijabcdefghijabcdefghijabcdefghijabcdefghij"

// Each crew's token is its name, a hyphen and this.
const secret: Literal = "0123456789abcdef"

pub fn verify(holds: Bool, what: Str) {
  if holds { return }
  Console.print("this didn't hold: {what}")  // A panic's message would leave the text out.
  panic("a check failed")
}

pub fn checksum(bytes: [u8]) -> Text { codec.hex(sha256.sha256(bytes)) }

fn server_port() -> net.Port { settings.port("PORT") else panic("PORT isn't set") }

// Dropping this kills it.
pub type Server { process: exec.Child }

pub fn start() -> Server {
  program = Env.get("PROGRAM") else panic("PROGRAM isn't set")
  command = exec.any_program(program, ["--listen", "127.0.0.1:{server_port()}"])
  tokens = exec.EnvVar {
    name: "TOKENS",
    value: "ann:ann-{secret},bo:bo-{secret},{longest_name}:{longest_name}-{secret}",
  }

  :started(process) = exec.start(command, exec.Start {
    output: :pipe,
    error: :inherit,
    settings: [tokens],
  }) else panic("the server didn't start")

  verify(Exec.stream(process, :output)?.next() is not none, "the server listens")
  Server { process }
}

pub fn Server.kill(take self) { _ = exec.stop(@process, :kill, 10s) }

pub fn Server.stop(take self) {
  verify(exec.stop(@process, :term, 30s) is :exited(0), "the server stops cleanly")
}

pub type Link { socket: net.Conn, unread: List<u8> = [] }

pub fn sign_in(crew: Str) -> Link {
  var link = Link { socket: net.connect("127.0.0.1", server_port()) }
  link.expect_reply("AUTH {crew}-{secret}", "OK")
  link
}

pub fn Link.read_line(edit self) -> Text {
  loop {
    if @unread.find('\n') is some(end) {
      line = @unread[..end].utf8_lossy()
      @unread.remove_range(0, end + 1)
      return line
    }

    @unread.append(@socket.next() else panic("the server closed the connection"))
  }
}

pub fn Link.send(self, line: Str) { @socket.add("{line}\n") }

pub fn Link.ask(edit self, line: Str) -> Text {
  @send(line)
  @read_line()
}

pub fn Link.expect_reply(edit self, line: Str, expected: Str) {
  reply = @ask(line)
  verify(reply == expected, "{line} gets {expected}, and not {reply}")
}

pub fn Link.send_piece(edit self, survey: Str, name: Str, offset: Int, bytes: [u8]) -> Text {
  @socket.add(concat(["PIECE {survey} {name} {offset} {bytes.size} {checksum(bytes)}\n", bytes]))
  @read_line()
}

// Lists and uploads the first photos of an empty survey, one at a time. Each is a name, which is
// also its contents, and an outline. Their cameras are at 0,0 and 10,0 and so on.
pub fn Link.upload_first_photos(edit self, survey: Str, photos: [(Text, Text)]) {
  for number, (name, outline) in photos {
    file = "{name} {name.size} {checksum(name)}"
    @expect_reply("PHOTO {survey} {file} 90 {number * 10},0 {outline}", "OK sharp")
    @expect_reply("LISTED {survey} {number + 1}", "OK")
    @expect_reply("NEXT {survey}", "SEND {name} 0 {name.size}")
    verify(@send_piece(survey, name, 0, name) == "OK verified", "{name} is verified")
  }
}

// Returns the first line of a report or of advice, and the lines after it.
pub fn Link.ask_for_lines(edit self, request: Str) -> (Text, List<Text>) {
  summary = @ask(request)
  count = summary.words().last()?.to_int() else panic("no lines: {summary}")
  var lines = List<Text>()
  for _ in 0..count { lines.push(@read_line()) }
  (summary, lines)
}

pub fn Link.report(edit self, survey: Str) -> (Text, List<Text>) {
  @ask_for_lines("REPORT {survey}")
}

// ## Timing a request

// A request that was answered in time. Its reply has any lines that came after the first.
pub data Timed { request: Text, reply: Text, took: Duration }

pub fn Timed.expect_reply(self, expected: Str) {
  verify(@reply == expected, "{@request} gets {expected}, and not {@reply}")
}

pub fn Timed.expect_start(self, start: Str) {
  verify(@reply.starts_with(start), "{@request} gets {start}…, and not {@reply.first_bytes(80)}")
}

pub fn Timed.print(self) { Console.print("{@request} took {@took}") }

// For a request that can't be tried again.
pub fn Link.time_once(edit self, request: Str, limit: Duration) -> Timed {
  timed = @measure(request)
  verify(timed.took < limit, "{request} takes under {limit}, and not {timed.took}")
  timed
}

// For a request that changes nothing. A slow try is repeated, since other scripts run meanwhile.
pub fn Link.time_three_tries(edit self, request: Str, limit: Duration = safe_time) -> Timed {
  @try_three_times(request, limit, (_, _) => {})
}

// The same, for a `NEXT`. Any upload that a try starts, even the last, is ended by `LOST` and
// `RETRY`, so that the `NEXT` after it has to make a plan.
pub fn Link.time_three_tries_with_lost_and_retry(
  edit self,
  request: Str,
  limit: Duration = safe_time,
) -> Timed {
  ["NEXT", survey, ..] = request.words().list() else panic("not a NEXT: {request}")
  @try_three_times(request, limit, (link, reply) => {
    if reply.words().list() is ["SEND", name, ..] {
      link.expect_reply("LOST {survey} {name}", "OK")
      link.expect_reply("RETRY {survey} {name}", "OK")
    }
  })
}

fn Link.try_three_times<E>(
  edit self,
  request: Str,
  limit: Duration,
  after_each: fn(edit Link, Str) fails E,
) -> Timed {
  for _ in 0..3 {
    timed = @measure(request)
    timed.print()
    after_each(edit self, timed.reply)
    if timed.took < limit { return timed }
  }

  panic("a request was too slow")
}

fn Link.measure(edit self, request: Str) -> Timed {
  began = Clock.monotonic()
  (first, lines) = if request.words().first() is some("REPORT" | "RISK") {
    @ask_for_lines(request)
  } else {
    (@ask(request), List<Text>())
  }

  took = Clock.monotonic() - began
  Timed { request, reply: ([first] + lines).join("\n"), took }
}
