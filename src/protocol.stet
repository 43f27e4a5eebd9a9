// Parses a line into a request. README.md describes the protocol.
import ./ground { Coordinate, Outline, Point }
import ./rejection { Rejection }
import ./surveys { CellSize, Requirements, Sharpness, SpotRadius, SurveyName, ViewCount }

pub data Request { survey: SurveyName, command: Command }
pub type Command = survey(Requirements)

// Returns the token in a connection's first line.
pub fn parse_sign_in(line: [u8]) -> Text? {
  ["AUTH", token] = (try line.utf8()).words().list() else return none
  token
}

pub fn parse(line: [u8]) -> Request {
  words = (line.utf8() else fail Rejection.unknown).words().list()
  verb = words.first() else fail Rejection.unknown
  args = words[min(2, words.size)..]
  command = match verb {
    "SURVEY" => parse_survey(args)
    else => fail Rejection.unknown
  }

  survey = words.get(1) else fail Rejection.args
  Request {
    survey: SurveyName.of(survey) else fail Rejection.args,
    command: command else fail Rejection.args,
  }
}

fn parse_survey(args: [Str]) -> Command? {
  [cell_size, views, sharpness_limit, spot_radius, ..] = args else return none
  :survey(Requirements {
    cell_size: try CellSize.of(try cell_size.to_int()),
    views: try ViewCount.of(try views.to_int()),
    sharpness_limit: try Sharpness.of(try sharpness_limit.to_int()),
    spot_radius: try SpotRadius.of(try spot_radius.to_int()),
    area: try parse_outline(args[4..]),
  })
}

fn parse_outline(words: [Str]) -> Outline? {
  var corners = List<Point>()
  for word in words { corners.push(try parse_point(word)) }
  Outline.of(corners)
}

fn parse_point(word: Str) -> Point? {
  (x, y) = word.cut(',')
  Point { x: try Coordinate.of(try x.to_int()), y: try Coordinate.of(try (try y).to_int()) }
}
