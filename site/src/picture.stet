// A sheet as a finished picture, which has its ink and paper but no gears.
import markup
import ./paths
import ./pens { Paper, ink_opacity }
import ./sheet { Pass, Sheet }
import ./vector { Bounds, Vector }

// A square part of the paper.
pub data Frame { left: F64, top: F64, size: F64 }

// It holds all the visible ink, with a margin.
pub fn frame(sheet: Sheet) -> Frame {
  corners = sheet.visible().flat_map(pass => {
    bounds = pass.pattern.ink_bounds()
    [bounds.low, bounds.high]
  })

  ink = Bounds.of(corners)
  size = (1.14 * max(ink.high.x - ink.low.x, ink.high.y - ink.low.y)).ceil()
  corner = ink.middle() - Vector { x: size, y: size } / 2.0
  Frame { left: corner.x.round(), top: corner.y.round(), size }
}

pub fn Frame.view_box(self) -> Text { "{@left} {@top} {@size} {@size}" }

// One pass as a picture has it. The SVG and the PNG are both made from these.
pub data Layer { color: Literal, width: F64, laps: List<Text> }

// Every lap of every pass that isn't hidden, from the bottom up.
pub fn layers(sheet: Sheet) -> List<Layer> {
  spec shown = sheet.passes.filter(pass => not pass.is_hidden)
  claim result.size == shown.size
  claim every index, layer in result { layer.draws(shown[index], sheet.paper) }

  sheet.visible().map(pass => Layer {
    color: pass.pen.ink.on(sheet.paper),
    width: pass.pen.nib.width,
    laps: paths.laps(pass.pattern),
  })
}

spec fn Layer.draws(self, pass: Pass, paper: Paper) -> Bool {
  @laps.size == pass.pattern.gearing().laps()
    and @laps == paths.laps(pass.pattern)
    and @color == pass.pen.ink.on(paper)
    and @width == pass.pen.nib.width
}

pub fn svg(sheet: Sheet) -> Text {
  claim svg_path.calls.size == layers(sheet).sum(layer => layer.laps.size)

  square = frame(sheet)
  passes = layers(sheet).map(layer => svg_group(layer))
  picture: Html = """
    <svg xmlns="http://www.w3.org/2000/svg" viewBox="{square.view_box()}" width="1000" height="1000">
    <rect x="{square.left}" y="{square.top}" width="{square.size}" height="{square.size}" fill="{sheet.paper.color}"/>
    {passes}</svg>
    """
  picture.xml()
}

fn svg_group(layer: Layer) -> Html {
  claim svg_path.calls.size == layer.laps.size

  laps = layer.laps.map(path => svg_path(path))
  """
    <g fill="none" stroke="{layer.color}" stroke-width="{layer.width}" stroke-opacity="{ink_opacity}">
    {laps}</g>

    """
}

fn svg_path(path: Str) -> Html { "<path d=\"{path}\"/>\n" }
