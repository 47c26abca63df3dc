// What makes a sheet a card: the page that it's printed on, and its words. Lengths here are in
// millimetres.
import json { Json }
import unicode
import ./pens { Ink }
import ./vector { Vector }

pub const mm_per_inch = 25.4

pub table PageSize | label: Str | sides: (F64, F64)? {
  free             | "Free"     | none
  a6               | "A6"       | (105.0, 148.0)
  five_by_seven    | "5 × 7 in" | (127.0, 177.8)
  a4               | "A4"       | (210.0, 297.0)
  letter           | "Letter"   | (215.9, 279.4)
}

pub table Orientation | label: Str {
  upright             | "Upright"
  sideways            | "Sideways"
}

pub type Margin = Int where 5 <= it <= 25

pub const most_lines = 5
pub const longest_line = 40

pub type Words = Text where is_short_enough(it)

// A character is what a reader would count as one, such as an emoji or a letter with its accents.
fn is_short_enough(text: Str) -> Bool {
  lines = text.split('\n').list()
  lines.size <= most_lines and lines.all(line => unicode.grapheme_count(line) <= longest_line)
}

// On Free the rest is remembered, for when there's a page again.
pub data Card is Json {
  size: PageSize = :free,
  orientation: Orientation = :upright,
  margin: Margin = 10,
  words: Words = "",
  ink: Ink = :silver,
}

pub type Format { pub readonly width: F64, pub readonly height: F64, pub readonly margin: F64 }
  claim 105.0 <= @width <= 297.0 and 105.0 <= @height <= 297.0 and 5.0 <= @margin <= 25.0

// The page as it lies, or none on Free.
pub fn Card.format(self) -> Format? {
  claim (result is none) == (@size == :free)
  claim if result is some(format) {
    format.margin == F64(@margin) and (format.width < format.height) == (@orientation == :upright)
  }

  (short, long) = try @size.sides
  match @orientation {
    :upright => Format { width: short, height: long, margin: F64(@margin) }
    :sideways => Format { width: long, height: short, margin: F64(@margin) }
  }
}

// The width and height within the margins.
pub fn Format.room(self) -> Vector {
  Vector { x: @width - 2.0 * @margin, y: @height - 2.0 * @margin }
}
