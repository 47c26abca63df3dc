// A sheet as a finished picture, which has its ink and paper but no gears.
import markup
import ./paths
import ./pens { ink_opacity }
import ./sheet { Pass, Sheet }
import ./vector { Bounds, Vector }

// A square part of the paper.
pub data Frame { left: F64, top: F64, size: F64 }

// It holds all the visible ink, with a margin.
pub fn frame(sheet: Sheet) -> Frame {
  corners = sheet.visible().flat_map(pass => {
    bounds = pass.pattern.ink_bounds()
    [bounds.low, bounds.high]
  })

  ink = Bounds.of(corners)
  size = (1.14 * max(ink.high.x - ink.low.x, ink.high.y - ink.low.y)).ceil()
  corner = ink.middle() - Vector { x: size, y: size } / 2.0
  Frame { left: corner.x.round(), top: corner.y.round(), size }
}

pub fn Frame.view_box(self) -> Text { "{@left} {@top} {@size} {@size}" }

pub fn svg(sheet: Sheet) -> Text {
  square = frame(sheet)
  passes = sheet.visible().map(pass => svg_group(pass, sheet))
  picture: Html = """
    <svg xmlns="http://www.w3.org/2000/svg" viewBox="{square.view_box()}" width="1000" height="1000">
    <rect x="{square.left}" y="{square.top}" width="{square.size}" height="{square.size}" fill="{sheet.paper.color}"/>
    {passes}</svg>
    """
  picture.xml()
}

fn svg_group(pass: Pass, sheet: Sheet) -> Html {
  laps = paths.laps(pass.pattern).map(path => svg_path(path))
  """
    <g fill="none" stroke="{pass.pen.ink.on(sheet.paper)}" stroke-width="{pass.pen.nib.width}" stroke-opacity="{ink_opacity}">
    {laps}</g>

    """
}

fn svg_path(path: Str) -> Html { "<path d=\"{path}\"/>\n" }
