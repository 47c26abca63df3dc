// A sheet as a finished picture, which has its ink, words and paper but no gears.
import markup
import ./block { Block, Line, face }
import ./footprint { Footprint }
import ./lettering { Lettering }
import ./paths
import ./pens { Paper, ink_opacity }
import ./placement { Placement }
import ./sheet { Pass, Sheet }
import ./typeface
import ./vector { Bounds, Vector }

// The frame is the part of the paper that a picture shows. On Free there's no placement.
pub data Print {
  sheet: Sheet,
  frame: Bounds,
  placement: Placement? = none,
  lettering: Lettering? = none,
  has_paper: Bool = true,
}

// The picture of a sheet, with its words as this browser measures them.
pub fn Print.measured(sheet: Sheet) -> Print { Print.of(sheet, typeface.measure(sheet.card)) }

// The block is the sheet's words, as they've been measured.
pub fn Print.of(sheet: Sheet, block: Block?) -> Print {
  claim identical(result.sheet, sheet) and result.has_paper
  claim (result.placement is none) == (sheet.card.size == :free)
  claim if sheet.card.size == :free { result.lettering is none }

  format = sheet.card.format() else return Print { sheet, frame: square(sheet) }
  ink = Footprint.of(sheet.visible())
  placement = Placement.of(sheet, ink, format)
  Print {
    sheet,
    frame: placement.edge(),
    placement,
    lettering: Lettering.of(block, placement, ink),
  }
}

// It holds all the visible ink, with a margin. If there's none, it's a speck of bare paper.
fn square(sheet: Sheet) -> Bounds {
  corners = sheet.visible().flat_map(pass => {
    bounds = pass.pattern.ink_bounds()
    [bounds.low, bounds.high]
  })

  ink = Bounds.of(corners)
  size = max(1.0, (1.14 * max(ink.size().x, ink.size().y)).ceil())
  corner = ink.middle() - Vector { x: size, y: size } / 2.0
  low = Vector { x: corner.x.round(), y: corner.y.round() }
  Bounds { low, high: low + Vector { x: size, y: size } }
}

// The frame's left, top, width and height, as they're written.
fn Print.numbers(self) -> List<F64> {
  [@frame.low.x, @frame.low.y, @frame.size().x, @frame.size().y].map(it => it.round_to(4))
}

pub fn Print.view_box(self) -> Text { @numbers().map(number => "{number}").join(" ") }

// A mitered corner can stick out far past the nib, which on a page could take it into the margin.
pub fn Print.has_round_corners(self) -> Bool { @placement is not none }

// One pass as a picture has it. The SVG and the PNG are both made from these.
pub data Layer { color: Literal, width: F64, laps: List<Text> }

// Every lap of every pass that isn't hidden, from the bottom up.
pub fn layers(sheet: Sheet) -> List<Layer> {
  spec shown = sheet.passes.filter(pass => not pass.is_hidden)
  claim result.size == shown.size
  claim every index, layer in result { layer.draws(shown[index], sheet.paper) }

  sheet.visible().map(pass => Layer {
    color: pass.pen.ink.on(sheet.paper),
    width: pass.pen.nib.width,
    laps: paths.laps(pass.pattern),
  })
}

spec fn Layer.draws(self, pass: Pass, paper: Paper) -> Bool {
  @laps.size == pass.pattern.gearing().laps()
    and @laps == paths.laps(pass.pattern)
    and @color == pass.pen.ink.on(paper)
    and @width == pass.pen.nib.width
}

pub fn svg(print: Print) -> Text {
  claim svg_path.calls.size == layers(print.sheet).sum(layer => layer.laps.size)

  (width, height) = if print.placement?.format is some(format) {
    ("{format.width}mm", "{format.height}mm")
  } else {
    ("1000", "1000")
  }

  corners: Text? = if print.has_round_corners() { "round" } else { none }
  passes = layers(print.sheet).map(layer => svg_group(layer))
  picture: Html = """
    <svg xmlns="http://www.w3.org/2000/svg" viewBox="{print.view_box()}" width="{width}" height="{height}" stroke-linejoin="{corners}">
    {svg_paper(print)}{passes}{svg_words(print)}</svg>
    """
  picture.xml()
}

fn svg_paper(print: Print) -> Html {
  if not print.has_paper { return "" }
  [left, top, width, height] = print.numbers() else panic("a frame has four numbers")
  """
    <rect x="{left}" y="{top}" width="{width}" height="{height}" fill="{print.sheet.paper.color}"/>

    """
}

fn svg_group(layer: Layer) -> Html {
  claim svg_path.calls.size == layer.laps.size

  laps = layer.laps.map(path => svg_path(path))
  """
    <g fill="none" stroke="{layer.color}" stroke-width="{layer.width}" stroke-opacity="{ink_opacity}">
    {laps}</g>

    """
}

fn svg_path(path: Str) -> Html { "<path d=\"{path}\"/>\n" }

fn svg_words(print: Print) -> Html {
  lettering = print.lettering else return ""
  lines = lettering.block.lines.map(line => svg_line(line, lettering))
  """
    <g transform="{lettering.transform()}" fill="{print.sheet.words_color()}" font-family="{face}" font-size="{lettering.size}" text-anchor="middle" text-rendering="geometricPrecision">
    {lines}</g>

    """
}

// The line is held to its measured width, in case the file is opened where the face is another.
fn svg_line(line: Line, lettering: Lettering) -> Html {
  """
    <text y="{lettering.in_points(line.baseline)}" textLength="{lettering.in_points(line.width)}" lengthAdjust="spacingAndGlyphs" xml:space="preserve">{line.text}</text>

    """
}
