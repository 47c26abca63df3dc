// Paints a picture on a canvas, to make a PNG of it for a download or a thumbnail.
import browser
import ./pens { ink_opacity }
import ./picture { Print }
import ./typeface
import ./vector { Vector }

// The picture with this many pixels on its longer side, or none if the browser can't make it.
pub fn png(print: Print, size: Int) -> List<u8>? {
  await png_at_scale(print, F64(size) / max(print.frame.size().x, print.frame.size().y))
}

pub fn png_at_scale(print: Print, pixels_per_unit: F64) -> List<u8>? {
  exact = print.frame.size() * pixels_per_unit
  (width, height) = (exact.x.round().to_int_clamped(), exact.y.round().to_int_clamped())
  canvas = OffscreenCanvas(width, height)
  brush = try canvas.get_context("2d")
  brush.fill_style = print.sheet.paper.color
  if print.has_paper { brush.fill_rect(0, 0, width, height) }

  // The sides were rounded to whole pixels, so the frame is centered between them.
  corner =
    print.frame.low + (exact - Vector { x: F64(width), y: F64(height) }) / (2.0 * pixels_per_unit)
  brush.scale(pixels_per_unit, pixels_per_unit)
  brush.translate(-corner.x, -corner.y)
  paint_lace(print, brush)
  if print.lettering is some(lettering) {
    typeface.paint(lettering, print.sheet.words_color(), brush)
  }

  blob = await canvas.convert_to_blob(type: "image/png") catch _ { return none }
  buffer = await blob.array_buffer() catch _ { return none }
  buffer.list()
}

fn paint_lace(print: Print, brush: OffscreenCanvasRenderingContext2D) {
  claim stroke.calls.size == picture.layers(print.sheet).sum(layer => layer.laps.size)

  if print.has_round_corners() { brush.line_join = :round }
  brush.global_alpha = ink_opacity
  layers = picture.layers(print.sheet)
  for done, layer in layers {
    invariant stroke.calls.size == layers[..done].sum(it => it.laps.size)

    paint_layer(layer, brush)
  }
}

fn paint_layer(layer: picture.Layer, brush: OffscreenCanvasRenderingContext2D) {
  claim stroke.calls.size == layer.laps.size
  claim before stroke(_, path) { layer.laps.get(stroke.calls.size) == path }

  brush.stroke_style = layer.color
  brush.line_width = layer.width
  for path in layer.laps { stroke(brush, path) }
}

fn stroke(brush: OffscreenCanvasRenderingContext2D, path: Str) { brush.stroke(Path2D(path)) }
