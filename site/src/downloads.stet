// Gives a sheet to the person as a file.
import browser
import widgets/toasts
import ./paths
import ./pens { ink_opacity }
import ./picture
import ./sheet { Sheet }

const png_size = 2400

pub fn download_svg(sheet: Sheet) {
  Files.download(File([picture.svg(sheet)], "lace.svg", type: "image/svg+xml"))
}

pub fn download_png(sheet: Sheet) {
  canvas = OffscreenCanvas(png_size, png_size)
  paint(sheet, canvas.get_context("2d") else return apologize())
  png = await canvas.convert_to_blob(type: "image/png") catch _ { return apologize() }
  Files.download(File([png], "lace.png", type: "image/png"))
}

fn apologize() {
  toasts.show("This browser couldn't make the PNG. Try the SVG.", kind: :error)
}

fn paint(sheet: Sheet, brush: OffscreenCanvasRenderingContext2D) {
  brush.fill_style = sheet.paper.color
  brush.fill_rect(0, 0, png_size, png_size)

  frame = picture.frame(sheet)
  brush.scale(F64(png_size) / frame.size, F64(png_size) / frame.size)
  brush.translate(-frame.left, -frame.top)
  brush.global_alpha = ink_opacity
  for pass in sheet.visible() {
    brush.stroke_style = pass.pen.ink.on(sheet.paper)
    brush.line_width = pass.pen.nib.width
    for path in paths.laps(pass.pattern) { brush.stroke(Path2D(path)) }
  }
}
