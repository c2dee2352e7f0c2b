// Fits a room's name and result on its floor.
import ../rules/grid { Rect }
import ./geometry { metre }

// The sizes of letters in a room that's one metre wide, in centimetres. Smaller ones can't be read,
// and two lines of larger ones wouldn't fit between its walls.
const least_size = 26.0
const most_size = 34.0

// A letter is a little over half as wide as it's high, and can be squeezed to under a third.
const letter_width = 0.58
const least_letter_width = 0.3

// In a room that's one metre wide the label runs up the room, or is stacked if that's no longer.
pub type Layout = level | upright | stacked

pub fn Layout.of(rect: Rect) -> Layout {
  if rect.width() > 1 { :level } else if rect.depth() > 1 { :upright } else { :stacked }
}

// `size` is the largest that the letters may be.
pub data Line { text: Text, size: F64, squeezed_to: F64? = none }

pub fn fit(text: Str, rect: Rect) -> Line {
  layout = Layout.of(rect)
  metres = if layout == :upright { rect.depth() } else { rect.width() }
  size = ((F64(metres) * metre - 24.0) / (letter_width * F64(text.char_count()))).round()
  if layout == :level { return Line { text, size } }
  if size >= least_size {
    return Line { text, size: if layout == :upright { min(size, most_size) } else { least_size } }
  }

  // It's squeezed between the walls, but never stretched, and is cut short if that won't do.
  length = min(F64(metres) * metre - 12.0, 0.5 * least_size * F64(text.char_count()))
  most_letters = (length / (least_letter_width * least_size)).to_int_clamped()
  Line { text: shortened(text, most_letters), size: least_size, squeezed_to: length }
}

fn shortened(text: Str, most_letters: Int) -> Text {
  if text.char_count() <= most_letters { return text }
  var start = ""
  for letter in text.chars {
    if start.char_count() == most_letters - 1 { break }
    start.push_char(letter)
  }

  "{start}…"
}
