// Asks the browser how much room some words take, since only it knows which letters it will use.
import browser
import ./block { Block, Measured, face }
import ./card { Card }

// In pixels. It's large, because browsers round what they measure.
const measured_size = 1000.0

// Returns none if there are no words, or no page to put them on.
pub fn measure(card: Card) -> Block? {
  if card.size == :free or card.words.is_blank() { return none }
  brush = OffscreenCanvas(1, 1).get_context("2d") else panic("a new canvas has a 2D context")
  choose_face(brush)
  var lines = List<Measured>()
  for typed in card.words.split('\n') {
    text = block.printable(typed)
    metrics = brush.measure_text(text)
    lines.push(Measured {
      text,
      width: metrics.width / measured_size,
      sideways: max(metrics.actual_bounding_box_left, metrics.actual_bounding_box_right)
        / measured_size,
      up: metrics.actual_bounding_box_ascent / measured_size,
      down: metrics.actual_bounding_box_descent / measured_size,
    })
  }

  Block.of(lines)
}

fn choose_face(brush: OffscreenCanvasRenderingContext2D) {
  brush.font = "{measured_size}px {face}"
  brush.text_align = :center
}
