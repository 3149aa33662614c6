// Why a chart is refused, and where.

// Both count from 1. A column is a position on screen, so a full-width character takes two.
pub data Place { line: Int, column: Int }

pub data Refusal { place: Place, problem: Problem }

pub type Problem = not_utf8 | tab | control_character

pub fn Problem.message(self) -> Text {
  match self {
    :not_utf8 => "this isn't UTF-8; if the file is in Shift_JIS, save it again as UTF-8"
    :tab => "a tab has no fixed width; line the chart up with spaces"
    :control_character => "a chart can't hold control characters"
  }
}
