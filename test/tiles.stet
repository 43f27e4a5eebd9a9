// Surveys of a million cells, for the scripts that run at the limits.
import ./crew { Link }

pub const whole_area = "0,0 100000,0 100000,100000 0,100000"

// A photo of 50 columns and 100 rows. Each of the 200 such tiles gets 100 photos.
pub fn tile_photo(survey: Str, number: Int, size: Int, camera: Int) -> Text {
  (west, south) = (number % 20 * 5_000, number / 20 % 10 * 10_000)
  (east, north) = (west + 5_000, south + 10_000)
  outline = "{west},{south} {east},{south} {east},{north} {west},{north}"
  "PHOTO {survey} {number} {size} {crew.checksum("{number}")} 90 {camera},0 {outline}"
}

// Six verified photos show every cell, and a seventh has this outline. The other photos are from
// the seventh's viewpoint, so each looks as if it might help until its cells have been tried.
pub fn start_a_thin_survey(edit link: Link, survey: Str, seventh: Str) {
  link.expect_reply("SURVEY {survey} 100 8 50 5 {whole_area}", "OK 1000000")
  link.upload_first_photos(survey, List.filled_by(7, number => {
    ("all{number}", if number < 6 { whole_area } else { seventh })
  }))

  for number in 0..17_000 {
    link.expect_reply(tile_photo(survey, number, 1, 60), "OK sharp")
  }

  link.expect_reply("LISTED {survey} 17007", "OK")
}
