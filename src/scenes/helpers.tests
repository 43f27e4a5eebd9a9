// What the scenes share. A scene starts a server by one of the `with_` functions. It lists a photo
// by `send(photo.line())`, and sends it by `send_bytes(photo.piece())`, or by `upload_each` if it
// only has to be asked for and verified.
import codec
import sha256
import server/scenarios { close, power_loss, start, write_bytes }
import ../main

// ## Starting a server

pub const settings: List<Str> = [
  "TOKENS=ann:ann-0123456789abcdef,bo:bo-0123456789abcdef", "--listen", "127.0.0.1:8090",
]

// Starts the server, with Ann's crew signed in on the connection "ann".
pub fn with_server(scenario: fn()) {
  main.run_scene(settings, () => {
    sign_in("ann")
    scenario()
  })
}

// The same, once the crew has set up the field and sent these photos' details.
pub fn with_field(samples: [Sample], scenario: fn()) {
  with_server(() => {
    expect send(field_line()) == "OK 4"
    for photo in samples { expect send(photo.line()).starts_with("OK") }
    scenario()
  })
}

// The same, once it has said that those are all.
pub fn with_list(samples: [Sample], scenario: fn()) {
  with_field(samples, () => {
    expect send("LISTED field {samples.size}") == "OK"
    scenario()
  })
}

// Ann's crew has set up the survey "s", with one cell that needs two viewpoints. The radius is 200.
pub fn with_one_cell(scenario: fn()) {
  with_server(() => {
    expect send("SURVEY s 100 2 50 200 0,0 100,0 100,100 0,100") == "OK 1"
    scenario()
  })
}

pub fn lose_power_and_sign_in() {
  power_loss()
  start([])
  close("ann")
  sign_in("ann")
}

// ## Talking to it

pub fn sign_in(connection: Str, crew: Str = "ann") {
  expect send("AUTH {crew}-0123456789abcdef", connection) == "OK"
}

// Sends a line on the named connection, which stays open. The reply is empty if there wasn't one.
pub fn send(line: Str, connection: Str = "ann") -> Text { send_bytes("{line}\n", connection) }

pub fn send_bytes(bytes: [u8], connection: Str = "ann") -> Text {
  write_bytes(connection, bytes, 10s).bytes().utf8_lossy().trim_end()
}

// Leaves the reply unread, for a later `send_bytes` to return.
pub fn send_without_reading(bytes: [u8], connection: Str) {
  expect scenarios.write_bytes_until(connection, bytes, 0s, _ => true).bytes() == ""
}

// Returns a reply's word at this position, counting from 0.
pub fn number_in(reply: Str, at: Int) -> Int {
  reply.words().get(at)?.to_int() else panic("that word isn't a number")
}

// ## Surveys and photos

pub fn checksum(bytes: [u8]) -> Text { codec.hex(sha256.sha256(bytes)) }

// The field is four cells in a row, each 1 m square, and its radius is 200. Unless this says
// otherwise, each cell needs two viewpoints, and a score above 50.
pub fn field_line(survey: Str = "field", views: Int = 2, limit: Int = 50) -> Text {
  "SURVEY {survey} 100 {views} {limit} 200 0,0 400,0 400,100 0,100"
}

// A photo of the field's cells from `first` to `last`. Its camera is at `east`,`north`.
pub data Sample {
  survey: Text = "field",
  name: Text,
  contents: Text,
  east: Int = 0,
  north: Int = 0,
  first: Int = 0,
  last: Int = 3,
  sharpness: Int = 90,
  size_error: Int = 0,  // what the crew adds to its true size when it lists it
}

// A photo whose bytes are its name.
pub fn sample(name: Str, north: Int, first: Int = 0, last: Int = 3) -> Sample {
  Sample { name, contents: name, north, first, last }
}

// The same, for the survey "s", which has only the field's first cell.
pub fn cell_sample(name: Str, east: Int, north: Int = 0, sharpness: Int = 90) -> Sample {
  Sample { survey: "s", name, contents: name, east, north, last: 0, sharpness }
}

// A file of two whole pieces, and a third of 8 bytes.
pub fn large_sample(name: Str, north: Int) -> Sample {
  Sample { name, contents: "{name}123456789".repeat(14_000).first_bytes(131_080), north }
}

// The same photo, which the crew lists as having `size` bytes.
pub fn Sample.with_size(self, size: Int) -> Sample {
  Sample { ..self, size_error: size - @contents.size }
}

pub fn Sample.listed_size(self) -> Int { @contents.size + @size_error }

// What the crew sends when it's asked for as many bytes as it listed.
pub fn Sample.sent_bytes(self) -> Text { @contents.pad_end(@listed_size())[..@listed_size()] }

// The request that lists it, with the outline of its cells unless another is given.
pub fn Sample.line(self, other_outline: Str? = none) -> Text {
  (west, east) = (@first * 100, @last * 100 + 100)
  outline = other_outline else "{west},0 {east},0 {east},100 {west},100"
  file = "{@name} {@listed_size()} {checksum(@contents)}"
  "PHOTO {@survey} {file} {@sharpness} {@east},{@north} {outline}"
}

// The request that sends the piece of the file that starts at `offset`.
pub fn Sample.piece(self, offset: Int = 0) -> Text {
  bytes = @sent_bytes()[offset..min(offset + 65_536, @listed_size())]
  "PIECE {@survey} {@name} {offset} {bytes.size} {checksum(bytes)}\n{bytes}"
}

// Expects `request` to ask for each of these small photos in turn, and sends them.
pub fn upload_each(request: Str, photos: [Sample]) {
  for photo in photos {
    expect send(request) == "SEND {photo.name} 0 {photo.contents.size}"
    expect send_bytes(photo.piece()) == "OK verified"
  }
}

// Photo a shows every cell, and b the first three. Only c and d, which are blurry, share the last.
pub fn hazy_list() -> List<Sample> {
  [
    sample("a", 0),
    sample("b", 1000, last: 2),
    Sample { ..sample("c", 2000, first: 3), sharpness: 45 },
    Sample { ..sample("d", 3000, first: 3), sharpness: 40 },
  ]
}

// Sets up a survey with thousands of strips, and returns its report, which is more than a
// connection can hold unread.
pub fn add_comb(crew: Str) -> Text {
  far = 900_000_000
  teeth = List.filled_by(81, i => "{far + 4 * i + i % 2 * 100},{far + 1 + i % 2 * 100}").join(" ")
  outline = "{teeth} {far + 320},{far} {far},{far}"
  expect send("SURVEY comb 1 2 50 200 {outline}", crew).starts_with("OK")
  expect send("LISTED comb 0", crew) == "OK"
  report = send("REPORT comb", crew)
  expect report.size > 2 * 65_536
  report
}
