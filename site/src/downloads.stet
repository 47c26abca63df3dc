// Gives a sheet to the person as a file.
import browser
import widgets/toasts
import ./pens { ink_opacity }
import ./picture
import ./sheet { Sheet }

const download_size = 2400

pub fn download_svg(sheet: Sheet) {
  Files.download(File([picture.svg(sheet)], "lace.svg", type: "image/svg+xml"))
}

pub fn download_png(sheet: Sheet) {
  bytes = await png(sheet, download_size)
    else return toasts.show("This browser couldn't make the PNG. Try the SVG.", kind: :error)
  Files.download(Files.from_bytes("lace.png", "image/png", bytes))
}

// The picture at this many pixels square, or none if the browser can't make it.
pub fn png(sheet: Sheet, size: Int) -> List<u8>? {
  canvas = OffscreenCanvas(size, size)
  paint(sheet, try canvas.get_context("2d"), size)
  blob = await canvas.convert_to_blob(type: "image/png") catch _ { return none }
  buffer = await blob.array_buffer() catch _ { return none }
  buffer.list()
}

fn paint(sheet: Sheet, brush: OffscreenCanvasRenderingContext2D, size: Int) {
  claim stroke.calls.size == picture.layers(sheet).sum(layer => layer.laps.size)

  brush.fill_style = sheet.paper.color
  brush.fill_rect(0, 0, size, size)

  frame = picture.frame(sheet)
  brush.scale(F64(size) / frame.size, F64(size) / frame.size)
  brush.translate(-frame.left, -frame.top)
  brush.global_alpha = ink_opacity
  layers = picture.layers(sheet)
  for done, layer in layers {
    invariant stroke.calls.size == layers[..done].sum(it => it.laps.size)

    paint_layer(layer, brush)
  }
}

fn paint_layer(layer: picture.Layer, brush: OffscreenCanvasRenderingContext2D) {
  claim stroke.calls.size == layer.laps.size
  claim before stroke(_, path) { layer.laps.get(stroke.calls.size) == path }

  brush.stroke_style = layer.color
  brush.line_width = layer.width
  for path in layer.laps { stroke(brush, path) }
}

fn stroke(brush: OffscreenCanvasRenderingContext2D, path: Str) { brush.stroke(Path2D(path)) }
