fn is_refused(line: Str) -> Bool {
  _ = parse(line) catch reason { return reason is :args }
  false
}

test "a survey's settings are read in order" {
  area: Outline = [Point { x: -1, y: 2 }, Point { x: 3, y: 4 }, Point { x: 5, y: -6 }]
  requirements = Requirements {
    cell_size: 100,
    views: 3,
    sharpness_limit: 50,
    spot_radius: 200,
    area,
  }

  expect parse("SURVEY a 100 3 50 200 -1,2 3,4 5,-6")
    == Request { survey_name: "a", command: :survey(requirements) }
}

test "a survey's settings have to be in range" {
  expect is_refused("SURVEY")
  expect is_refused("SURVEY {each("..", "a/b", "Field")} 100 2 50 200 0,0 9,0 0,9")
  expect is_refused(
    "SURVEY a {each("0 2 50 1", "1 1 50 1", "1 9 50 1", "1 2 -1 1", "1 2 50 0")} 0,0 9,0 0,9"
  )
  expect is_refused(
    "SURVEY a 100 2 50 200 0,0 9,0 {each("", "0", "0,9,9", "0.5,9", "0,1000000001")}"
  )
}

test "a photo's details have to be in range" {
  hash = "aB".repeat(32)
  expect not is_refused("PHOTO a DJI_1.JPG 268435456 {hash} 0 5,5 0,0 9,0 0,9")
  expect is_refused("PHOTO a {each("../b", ".b", "é", "b".repeat(101))} 9 {hash} 0 5,5 0,0 9,0 0,9")
  expect is_refused("PHOTO a b {each(0, 268435457)} {hash} 0 5,5 0,0 9,0 0,9")
  expect is_refused("PHOTO a b 9 {hash}00 0 5,5 0,0 9,0 0,9")
  expect is_refused("PHOTO a b 9 {hash} 0 0,0 9,0 0,9")
}

test "any line is parsed or refused" (line: List<u8>) {
  _ = parse(line) catch _ { return }
}
