import crc
import random
import test_tabs { css }
import ./card { Card, Orientation, PageSize }
import ./example
import ./fit { Side }
import ./helpers { attribute, distance_to_box, numbers }
import ./page_helpers {
  chosen_page, no_room_for_words, open_on_circle, open_on_dense_circle, open_on_tea_card,
  roll_wheel,
}
import ./pattern { Pattern, Setup }
import ./pens { Nib, Pen }
import ./print_helpers { download_png, download_svg, expect_ink, ink_of, lines_of }
import ./shapes { Shape }
import ./sheet { Loop }

// The version before pages gave these figures.
test "a Free sheet's SVG is what it was, byte for byte" {
  text = svg(Print.of(example.sheet(), none))
  expect (text.size, crc.crc32(0, text)) == (787_022, 1_431_854_380)
}

test "the dense circle fills the width of A4, at its true size" with test_tabs {
  tab = open_on_dense_circle()
  tab.click("A4")
  text = download_svg(tab)
  expect text.lines()[0].contains(`width="210mm" height="297mm" stroke-linejoin="round"`)
  expect text.lines().count(line => line.starts_with("<path")) == 31
  expect_ink(ink_of(text)[0], (10.0, 200.0), (53.5, 243.5))
}

test "a page's PNG has 300 pixels to the inch, and says so" with test_tabs {
  set_time_limit(120s)
  tab = open_on_dense_circle()
  for (page, orientation, width, height, true_size) in [
    ("A4", "Upright", 2480, 3508, `width="210mm" height="297mm"`),
    ("A6", "Upright", 1240, 1748, `width="105mm" height="148mm"`),
    ("5 × 7 in", "Upright", 1500, 2100, `width="127mm" height="177.8mm"`),
    ("Letter", "Sideways", 3300, 2550, `width="279.4mm" height="215.9mm"`),
  ] {
    tab.click(page)
    tab.click(orientation)
    png = download_png(tab)
    expect png.be32(16) == u32(width) and png.be32(20) == u32(height)
    expect png[37..41] == "pHYs".bytes and png.be32(41) == 11_811 and png.be32(45) == 11_811
    expect download_svg(tab).contains(true_size)
  }

  tab.click("Free")
  expect download_png(tab)[37..41] != "pHYs".bytes
}

test "three points are fitted by their own ink, at each margin" with test_tabs {
  tab = open_on_circle()
  roll_wheel(tab, 52, hole: 100)
  tab.click("A6")
  tab.click("Sideways")
  expect_ink(ink_of(download_svg(tab))[0], (25.0, 123.0), (10.0, 95.0))
  for margin in ["15", "20", "25"] { tab.type("Margin", margin) }
  expect_ink(ink_of(download_svg(tab))[0], (42.3, 105.7), (25.0, 80.0))
  tab.click("Undo")
  expect chosen_page(tab) == "Sideways A6 10 mm"
}

test "passes are scaled together, and a hidden one doesn't count" with test_tabs {
  tab = open_on_dense_circle()
  tab.click("A4")
  tab.click("Outside")
  tab.click("Bold")
  roll_wheel(tab, 32, hole: 88)
  [first, second] = ink_of(download_svg(tab)) else panic("two passes")
  expect_ink(second, (10.0, 200.0), (53.5, 243.5))
  expect_ink(first, (38.1, 171.9), (81.6, 215.4))
  tab.click("Hide pass 2")
  expect_ink(ink_of(download_svg(tab))[0], (10.0, 200.0), (53.5, 243.5))
}

test "the close look has the page's proportions, and no guides" with test_tabs {
  tab = open_on_dense_circle()
  tab.click("A6")
  (orientation, proportions) = each(("Upright", 105.0 / 148.0), ("Sideways", 148.0 / 105.0))
  tab.click(orientation)
  view_box = attribute(download_svg(tab), "viewBox")
  tab.click("Save")
  expect tab.attribute(css(".picture"), "viewBox") == view_box
  expect tab.count(css(".picture rect")) == 0
  box = tab.bounding_box(css(".picture"))
  expect (box.width / box.height).is_near(proportions, 0.01) and box.y + box.height < 800.0
}

fn texts_in(svg: Str) -> List<Text> {
  svg.lines()
    .filter(line => line.starts_with("<text "))
    .map(line => { (line.cut('>').1 else "").replace("</text>", "") })
}

test "the SVG and the close look have the words as they were typed" with test_tabs {
  tab = open_on_tea_card()
  tab.click("Cream")
  tab.type("Ink of the words", "Rose")
  text = download_svg(tab)
  expect texts_in(text) == ["Tea &amp; &lt;cake&gt;", "From all of us"]
  expect text.contains(`fill="#cf2465" font-family="Times New Roman,`)
  tab.click("Save")
  expect tab.texts(css(".picture text")) == ["Tea & <cake>", "From all of us"]
  for name in ["transform", "fill", "font-size"] {
    expect text.contains(" {name}=\"{tab.attribute(css(".picture .words"), name) else "none"}\"")
  }

  tab.click("Close")
  tab.type("Words", " a  b\n\n]]>")
  expect texts_in(download_svg(tab)) == [" a  b", "", "]]&gt;"]
}

test "words with no room are in no picture, and Save says so" with test_tabs {
  set_time_limit(120s)
  tab = open_on_dense_circle()
  tab.click("A4")
  roll_wheel(tab, 61, hole: 150)
  wordless = (download_svg(tab), download_png(tab))
  tab.type("Words", "Hi")
  expect (download_svg(tab), download_png(tab)) == wordless
  tab.click("Save")
  expect tab.texts(css(".saving .unset")) == [no_room_for_words]
    and tab.count(css(".picture text")) == 0
  tab.click("Close")
  tab.click("Hide pass 2")
  expect texts_in(download_svg(tab)) == ["Hi"]
  tab.click("Save")
  expect tab.count(css(".saving .unset")) == 0
}

test "on Free, the words and the margin make no difference to a download" with test_tabs {
  set_time_limit(120s)
  tab = open_on_dense_circle()
  before = (download_svg(tab), download_png(tab))
  tab.click("A4")
  tab.type("Margin", "20")
  tab.type("Words", "Hi")
  tab.click("Free")
  expect (download_svg(tab), download_png(tab)) == before
}

// Two passes, each on a ring of its own, on any page.
fn random_card(seed: Int) -> Sheet {
  var rng = random.new(seed), sheet = example.sheet()
  sheet.clear()
  sheet.set_card(Card {
    size: PageSize.all[1 + rng.below(4)],
    orientation: Orientation.all[rng.below(2)],
    margin: 5 + rng.below(21),
  })

  for _ in 0..2 {
    sketch = Shape.all[rng.below(Shape.all.size)].sketch()
    shift = Vector { x: F64(rng.below(80)), y: F64(rng.below(80)) }
    cut_loop = Loop.cut(sketch.map(point => point + shift), 20) catch _ { panic("it makes a ring") }
    side = Side.all[rng.below(2)]
    wheel = 8 + rng.below(min(20, cut_loop.ring.wheels(side).size))
    pattern = Pattern.of(cut_loop.ring, Setup { side, wheel, hole: 20 + rng.below(131) })
      else panic("it fits")
    sheet.add(pattern, Pen { ink: :gold, nib: Nib.all[rng.below(3)] })
  }

  sheet
}

test "by the SVG's text, no ink is in the margin, and words a point larger would crowd the lace" {
  set_time_limit(120s)
  seed = each(1..=24)
  sheet = random_card(seed)
  box = Vector { x: F64(seed), y: 1.2 * F64(1 + seed % 5) }
  text = svg(Print.of(sheet, Block { lines: [], box }))
  [width, height] = ["width", "height"].map(
    name => numbers(attribute(text, name), marks: ["mm"])[0]
  ) else panic("two sides")
  (middle, margin) = (Vector { x: width, y: height } / 2.0, F64(sheet.card.margin))

  ink = Bounds.of(ink_of(text).flat_map(pass => [pass.low, pass.high]))
  expect ink.middle().distance_to(middle) < 0.1
  expect margin <= min(ink.low.x, ink.low.y) <= margin + 0.5
  expect ink.high.x <= width - margin and ink.high.y <= height - margin

  lines = lines_of(text)
  size = if text.contains("font-size") { numbers(attribute(text, "font-size"))[0] } else { 7.0 }
  expect size == 7.0 or gap(lines, middle, box * size) >= 3.0
  expect size == 48.0 or gap(lines, middle, box * (size + 1.0)) < 3.05
}

// The millimetres between the ink and a box whose size is in points.
fn gap(lines: [print_helpers.Line], middle: Vector, box: Vector) -> F64 {
  half = box * (25.4 / 144.0)
  words = Bounds { low: middle - half, high: middle + half }
  lines.map(line => distance_to_box(line.points, words) - line.reach).min()
    else panic("there's ink")
}
