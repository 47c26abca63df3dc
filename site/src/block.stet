// A block of centered lines, and the box round it. Lengths here are multiples of the type's size.
import ./vector { Vector }

// These faces have letters of the same widths, and nearly every device has one of them.
pub const face = "Times New Roman, Times, Liberation Serif, serif"

const line_height = 1.2

// How far a baseline is below the top of its line. It leaves capitals in the line's middle.
const baseline_drop = 0.93

// A line's width, and how far its letters reach from the middle of its baseline.
pub data Measured { text: Text, width: F64, sideways: F64, up: F64, down: F64 }

// The baseline is measured down from the block's middle.
pub data Line { text: Text, width: F64, baseline: F64 }

// The box is a width and a height, about the block's middle.
pub data Block { lines: List<Line>, box: Vector }

pub fn Block.of(measured: [Measured]) -> Block {
  top = -line_height * F64(measured.size) / 2.0
  var lines = List<Line>(), half = Vector { y: -top }
  for index, line in measured {
    baseline = top + line_height * F64(index) + baseline_drop
    lines.push(Line { text: line.text, width: line.width, baseline })
    half.x = max(half.x, max(line.width / 2.0, line.sideways))
    half.y = max(half.y, max(line.up - baseline, line.down + baseline))
  }

  Block { lines, box: half * 2.0 }
}

// A tab is set as a space, and a character that an SVG can't hold as a mark in its place, so that
// every picture shows what was measured.
pub fn printable(line: Str) -> Text {
  var shown = ""
  for character in line.chars {
    shown.push_char(match character {
      '\t' | '\r' => ' '
      '\u{0}'..='\u{1f}' | '\u{fffe}' | '\u{ffff}' => '\u{fffd}'
      else => character
    })
  }

  shown
}
