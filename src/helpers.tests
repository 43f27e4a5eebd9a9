// What the tests of the whole server share.
import codec
import sha256
import server/scenarios { write_bytes }

pub const settings: List<Str> = [
  "TOKENS=ann:ann-0123456789abcdef,bo:bo-0123456789abcdef", "--listen", "127.0.0.1:8090",
]

pub fn sign_in(connection: Str, crew: Str = "ann") {
  expect send("AUTH {crew}-0123456789abcdef", connection) == "OK"
}

// Sends a line on the named connection, which stays open. The reply is empty if there wasn't one.
pub fn send(line: Str, connection: Str = "ann") -> Text { send_bytes("{line}\n", connection) }

pub fn send_bytes(bytes: [u8], connection: Str = "ann") -> Text {
  write_bytes(connection, bytes, 10s).bytes().utf8_lossy().trim_end()
}

// The field is four cells in a row, each 1 m square, and its radius is 200. Unless this says
// otherwise, each cell needs two viewpoints, and a score above 50.
pub fn field_line(survey: Str = "field", views: Int = 2, limit: Int = 50) -> Text {
  "SURVEY {survey} 100 {views} {limit} 200 0,0 400,0 400,100 0,100"
}

// A photo of the field's cells from `first` to `last`. Its camera is at `east`,`north`.
pub data Sample {
  survey: Text = "field",
  name: Text,
  contents: Text,
  east: Int = 0,
  north: Int = 0,
  first: Int = 0,
  last: Int = 3,
  sharpness: Int = 90,
  size_error: Int = 0,  // what the crew adds to its true size when it lists it
}

// The same photo, which the crew lists as having `size` bytes.
pub fn Sample.with_size(self, size: Int) -> Sample {
  Sample { ..self, size_error: size - @contents.size }
}

pub fn Sample.listed_size(self) -> Int { @contents.size + @size_error }

// What the crew sends when it's asked for as many bytes as it listed.
pub fn Sample.sent_bytes(self) -> Text { @contents.pad_end(@listed_size())[..@listed_size()] }

// A photo whose bytes are its name.
pub fn sample(name: Str, north: Int, first: Int = 0, last: Int = 3) -> Sample {
  Sample { name, contents: name, north, first, last }
}

// The same, for the survey "s", which has only the field's first cell.
pub fn cell_sample(name: Str, east: Int, north: Int = 0, sharpness: Int = 90) -> Sample {
  Sample { survey: "s", name, contents: name, east, north, last: 0, sharpness }
}

pub fn checksum(bytes: [u8]) -> Text { codec.hex(sha256.sha256(bytes)) }

// The request that lists it, with the outline of its cells unless another is given.
pub fn Sample.line(self, other_outline: Str? = none) -> Text {
  (west, east) = (@first * 100, @last * 100 + 100)
  outline = other_outline else "{west},0 {east},0 {east},100 {west},100"
  file = "{@name} {@listed_size()} {checksum(@contents)}"
  "PHOTO {@survey} {file} {@sharpness} {@east},{@north} {outline}"
}

// The request that sends the piece of the file that starts at `offset`.
pub fn Sample.piece(self, offset: Int = 0) -> Text {
  bytes = @sent_bytes()[offset..min(offset + 65_536, @listed_size())]
  "PIECE {@survey} {@name} {offset} {bytes.size} {checksum(bytes)}\n{bytes}"
}

// A file of two whole pieces, and a third of 8 bytes.
pub fn large_sample(name: Str, north: Int) -> Sample {
  Sample { name, contents: "{name}123456789".repeat(14_000).first_bytes(131_080), north }
}

// Expects `request` to ask for each of these small photos in turn, and sends them.
pub fn upload_each(request: Str, photos: [Sample]) {
  for photo in photos {
    expect send(request) == "SEND {photo.name} 0 {photo.contents.size}"
    expect send_bytes(photo.piece()) == "OK verified"
  }
}

// Returns a reply's word at this position, counting from 0.
pub fn number_in(reply: Str, at: Int) -> Int {
  reply.words().get(at)?.to_int() else panic("that word isn't a number")
}
