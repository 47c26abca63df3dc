// Downloads a page, and measures it from the file alone.
import test_tabs { BrowserTab, becomes_true, wait }
import ./helpers { attribute, numbers, traced }
import ./page_helpers { close_dialog }
import ./vector { Bounds, Vector }

fn download(tab: BrowserTab, button: Str) -> List<u8> {
  before = tab.downloads().size
  tab.click("Save")
  tab.click(button)
  expect becomes_true(20s, () => tab.downloads().size > before)
  close_dialog(tab)
  tab.downloads()[before].body
}

pub fn download_svg(tab: BrowserTab) -> Text { download(tab, "Download SVG").utf8_lossy() }
pub fn download_png(tab: BrowserTab) -> List<u8> { download(tab, "Download PNG") }

// A pass's line and half its width, in millimetres from the page's top left corner.
pub data Line { points: List<Vector>, reach: F64 }

pub fn lines_of(svg: Str) -> List<Line> {
  [left, top, width, _] = numbers(attribute(svg, "viewBox")) else panic("a viewBox")
  scale = numbers(attribute(svg, "width"), marks: ["mm"])[0] / width
  var lines = List<Line>()
  for tag in svg.lines() {
    if tag.starts_with("<g fill=\"none\"") {
      lines.push(Line {
        points: [],
        reach: numbers(attribute(tag, "stroke-width"))[0] * scale / 2.0,
      })
    } else if tag.starts_with("<path ") {
      lines[lines.size - 1].points.extend(
        traced(attribute(tag, "d"), Vector { x: left, y: top }, scale)
      )
    }
  }

  lines
}

pub fn ink_of(svg: Str) -> List<Bounds> {
  lines_of(svg).map(line => Bounds.of(line.points).widened(line.reach))
}

pub fn expect_ink(ink: Bounds, across: (F64, F64), down: (F64, F64), within: F64 = 0.5) {
  expect ink.low.x.is_near(across.0, within) and ink.high.x.is_near(across.1, within)
  expect ink.low.y.is_near(down.0, within) and ink.high.y.is_near(down.1, within)
}
