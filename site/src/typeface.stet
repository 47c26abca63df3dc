// Measures and paints words on a canvas. Only the browser knows which letters it will use for them.
import browser
import ./block { Block, Measured, face }
import ./card { Card }
import ./lettering { Lettering }

// In pixels. It's large, because browsers round what they measure.
const measured_size = 1000.0

// Returns none if there are no words, or no page to put them on.
pub fn measure(card: Card) -> Block? {
  if card.size == :free or card.words.is_blank() { return none }
  brush = OffscreenCanvas(1, 1).get_context("2d") else panic("a new canvas has a 2D context")
  choose_face(brush)
  var lines = List<Measured>()
  for typed in card.words.split('\n') {
    text = block.printable(typed)
    metrics = brush.measure_text(text)
    lines.push(Measured {
      text,
      width: metrics.width / measured_size,
      sideways: max(metrics.actual_bounding_box_left, metrics.actual_bounding_box_right)
        / measured_size,
      up: metrics.actual_bounding_box_ascent / measured_size,
      down: metrics.actual_bounding_box_descent / measured_size,
    })
  }

  Block.of(lines)
}

// The brush works in the paper's units. It's scaled to suit, so that these are the very letters
// that were measured.
pub fn paint(lettering: Lettering, color: Literal, brush: OffscreenCanvasRenderingContext2D) {
  scale = lettering.units_per_point() * F64(lettering.size) / measured_size
  brush.translate(lettering.placement.middle.x, lettering.placement.middle.y)
  brush.scale(scale, scale)
  brush.global_alpha = 1
  brush.fill_style = color
  choose_face(brush)
  for line in lettering.block.lines { brush.fill_text(line.text, 0, line.baseline * measured_size) }
}

fn choose_face(brush: OffscreenCanvasRenderingContext2D) {
  brush.font = "{measured_size}px {face}"
  brush.text_align = :center
}
