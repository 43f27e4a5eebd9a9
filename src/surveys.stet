// What a crew tells the server about a survey.
import ./ground { Outline }

pub const max_views = 8

pub type SurveyName = Text where is_folder_name(it)
pub type CellSize = Int where 1 <= it <= 100_000
pub type ViewCount = Int where 2 <= it <= max_views
pub type Sharpness = Int where 0 <= it <= 1_000_000_000
pub type SpotRadius = Int where 1 <= it <= 100_000

pub fn is_file_name(text: Str) -> Bool {
  1 <= text.size <= 100
    and text[0] != '.'
    and text.bytes.all(c => c is 'a'..='z' | 'A'..='Z' | '0'..='9' | '.' | '_' | '-')
}

// Crews and surveys each get a folder, which has to be their own even where case is ignored.
pub fn is_folder_name(text: Str) -> Bool { is_file_name(text) and text == text.lower_ascii() }

// Each crew has its own names for surveys.
pub data SurveyId is Ordered { crew: Text, name: SurveyName }

pub data Requirements {
  cell_size: CellSize,
  views: ViewCount,            // how many viewpoints each cell has to be seen from
  sharpness_limit: Sharpness,  // what a photo's score has to be above
  spot_radius: SpotRadius,     // how far apart two cameras can be and still be one viewpoint
  area: Outline,
}
