// Parses a line into a request. README.md describes the protocol.
import codec
import ./ground { Coordinate, Outline, Point }
import ./photos { Checksum, Description, Entry, FileName, FileSize }
import ./rejection { Rejection }
import ./risk { Margin }
import ./surveys { CellSize, Requirements, Sharpness, SpotRadius, SurveyName, ViewCount }
import ./uploads { PieceHeader, PieceLength }

pub data Request { survey_name: SurveyName, command: Command }

pub type Command =
  | survey(Requirements)
  | photo(Entry)
  | listed(count: Size)
  | limit(Sharpness)
  | next(Margin?)
  | piece(PieceHeader)
  | lost(FileName)
  | retry(FileName)
  | files
  | report
  | risk(Margin)

// Returns the token in a connection's first line, which may have spaces in it.
pub fn parse_sign_in(line: [u8]) -> Text? {
  text = try line.utf8()
  ["AUTH", _, ..] = text.words().list() else return none
  text.trim().trim_prefix("AUTH").trim()
}

pub fn parse(line: [u8]) -> Request {
  words = (line.utf8() else fail Rejection.unknown).words().list()
  verb = words.first() else fail Rejection.unknown
  args = words[min(2, words.size)..]
  command: Command? = match verb {
    "SURVEY" => parse_survey(args)
    "PHOTO" => parse_photo(args)
    "LISTED" => parse_count(args).map(count => :listed(count))
    "LIMIT" => parse_limit(args).map(limit => :limit(limit))
    "NEXT" => if args.is_empty() {
      :next(none)
    } else {
      parse_margin(args).map(margin => :next(margin))
    }
    "PIECE" => parse_piece(args)
    "LOST" => parse_file_name(args).map(name => :lost(name))
    "RETRY" => parse_file_name(args).map(name => :retry(name))
    "FILES" => if args.is_empty() { :files } else { none }
    "REPORT" => if args.is_empty() { :report } else { none }
    "RISK" => parse_margin(args).map(margin => :risk(margin))
    else => fail Rejection.unknown
  }

  // After a bad PIECE line, there's no telling where its bytes end and the next request begins.
  refusal: Rejection = if verb == "PIECE" { :unknown } else { :args }
  name = words.get(1) else fail refusal
  Request { survey_name: SurveyName.of(name) else fail refusal, command: command else fail refusal }
}

// The number of bytes that follow the request's line.
pub fn Request.body_size(self) -> Size {
  if @command is :piece(header) { header.length } else { 0 }
}

fn parse_survey(args: [Str]) -> Command? {
  [cell_size, views, sharpness_limit, spot_radius, ..] = args else return none
  :survey(Requirements {
    cell_size: try CellSize.of(try cell_size.to_int()),
    views: try ViewCount.of(try views.to_int()),
    sharpness_limit: try Sharpness.of(try sharpness_limit.to_int()),
    spot_radius: try SpotRadius.of(try spot_radius.to_int()),
    area: try parse_outline(args[4..]),
  })
}

fn parse_photo(args: [Str]) -> Command? {
  [name, size, checksum, sharpness, camera, ..] = args else return none
  description = Description {
    size: try FileSize.of(try size.to_int()),
    sharpness: try Sharpness.of(try sharpness.to_int()),
    camera: try parse_point(camera),
    outline: try parse_outline(args[5..]),
  }

  :photo(Entry { name: try FileName.of(name), checksum: try parse_checksum(checksum), description })
}

fn parse_piece(args: [Str]) -> Command? {
  [name, offset, length, checksum] = args else return none
  :piece(PieceHeader {
    name: try FileName.of(name),
    offset: try Size.of(try offset.to_int()),
    length: try PieceLength.of(try length.to_int()),
    checksum: try parse_checksum(checksum),
  })
}

fn parse_count(args: [Str]) -> Size? {
  [count] = args else return none
  Size.of(try count.to_int())
}

fn parse_limit(args: [Str]) -> Sharpness? { Sharpness.of(try parse_count(args)) }

fn parse_margin(args: [Str]) -> Margin? { Margin.of(try parse_count(args)) }

fn parse_file_name(args: [Str]) -> FileName? {
  [name] = args else return none
  FileName.of(name)
}

fn parse_checksum(word: Str) -> Checksum? {
  bytes = try codec.from_hex(word)
  if bytes.size != 32 { return none }
  var checksum: Checksum = [0; 32]
  for i in 0..32 { checksum[i] = bytes[i] }
  checksum
}

fn parse_outline(words: [Str]) -> Outline? {
  var corners = List<Point>()
  for word in words { corners.push(try parse_point(word)) }
  Outline.of(corners)
}

fn parse_point(word: Str) -> Point? {
  (x, y) = word.cut(',')
  Point { x: try Coordinate.of(try x.to_int()), y: try Coordinate.of(try (try y).to_int()) }
}
