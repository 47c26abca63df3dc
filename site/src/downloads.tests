import json
import test_tabs { BrowserTab, becomes_true, css }
import ./album { Kept }
import ./helpers { attribute, distance_to_box, numbers, traced }
import ./page_helpers {
  keep_sheet, open_album, open_on_circle, open_on_dense_circle, open_on_tea_card,
  open_with_two_passes, roll_to_the_end, roll_wheel,
}
import ./png_helpers { Image }
import ./print_helpers { lines_of }
import ./vector { Bounds, Vector }

with test_tabs

fn download_both(tab: BrowserTab) -> (Text, Image) {
  (print_helpers.download_svg(tab), png_helpers.decode(print_helpers.download_png(tab)))
}

fn kept_thumbnail(tab: BrowserTab) -> Image {
  open_album(tab)
  id = tab.attribute(css(".album li"), "data-id") else panic("one tile")
  record = tab.stored_file("album/{id}") else panic("it's stored")
  png_helpers.decode(json.try_decode<Kept>(record.text())?.thumbnail else panic("it reads"))
}

// A color as red, green and blue, each from 0 to 255.
data Color { red: F64, green: F64, blue: F64 }
Color is vector

fn Color.read(hex: Str) -> Color {
  parts = [1, 3, 5].map(at => F64(hex[at..at + 2].parse_digits(16) else panic("a color")))
  Color { red: parts[0], green: parts[1], blue: parts[2] }
}

// The browser rounds each time that it lays ink over ink.
fn Color.matches(self, pixel: [u8]) -> Bool {
  pixel[3] == 255
    and (F64(pixel[0]) - @red).abs() <= 3.0
    and (F64(pixel[1]) - @green).abs() <= 3.0
    and (F64(pixel[2]) - @blue).abs() <= 3.0
}

// How far the line is from the middle of each pixel that's near it.
fn distances(line: [Vector], reach: F64, image: Image) -> Map<Int, F64> {
  var nearest = Map<Int, F64>()
  span = reach.ceil().to_int_clamped()
  for point in line {
    (column, row) = (point.x.to_int_clamped(), point.y.to_int_clamped())
    expect span <= column < image.width - span and span <= row < image.height - span
    for y in row - span..=row + span {
      for x in column - span..=column + span {
        distance = point.distance_to(Vector { x: F64(x) + 0.5, y: F64(y) + 0.5 })
        if distance >= reach { continue }
        edit least = nearest.get_or_insert(y * image.width + x, distance)
        least = min(least, distance)
      }
    }
  }

  nearest
}

// A pixel this near the edge of a line may be only partly covered.
const fringe = 1.0

// Paints an SVG in the plainest way, from its text alone. It gives the paper's color, and that of
// each pixel that a line touches, or none where that's up to the browser's antialiasing.
fn painted(svg: Str, image: Image) -> (Color, Map<Int, Color?>) {
  tags = svg.lines()
  [left, top, width, height] = numbers(attribute(tags[0], "viewBox")) else panic("a viewBox")
  scale = F64(max(image.width, image.height)) / max(width, height)
  shown = Vector { x: F64(image.width), y: F64(image.height) } / scale
  expect shown.distance_to(Vector { x: width, y: height }) * scale < 1.0
  corner = Vector { x: left + width / 2.0, y: top + height / 2.0 } - shown / 2.0
  expect tags[1].starts_with("<rect x=\"{left}\" y=\"{top}\" width=\"{width}\" height=\"{height}\"")
  paper = Color.read(attribute(tags[1], "fill"))

  var pixels = Map<Int, Color?>(), group: Text = ""
  for tag in tags {
    if tag.starts_with("<g ") { group = tag }
    if not tag.starts_with("<path ") { continue }
    ink = Color.read(attribute(group, "stroke"))
    opacity = numbers(attribute(group, "stroke-opacity"))[0]
    half = numbers(attribute(group, "stroke-width"))[0] * scale / 2.0
    line = traced(attribute(tag, "d"), corner, scale)
    ends = distances([line[0], line[line.size - 1]], half + 2.0 * fringe, image)
    for index, distance in distances(line, half + fringe, image) {
      edit pixel = pixels.get_or_insert(index, paper)
      is_covered = distance <= half - fringe and not ends.has(index)
      pixel = if is_covered { pixel.map(under => under + (ink - under) * opacity) } else { none }
    }
  }

  (paper, pixels)
}

// The heart isn't in the middle of its frame, and its three visible passes cross each other.
test "the PNG shows the same picture as the SVG, pixel for pixel" {
  set_time_limit(180s)
  tab = open_on_circle()
  tab.click("Heart")
  tab.click("Cream")
  for (teeth, ink, nib) in [
    ("18", "Rose", "Bold"), ("16", "Lime", "Bold"), ("12", "Sky", "Regular"),
    ("24", "Gold", "Bold"),
  ] {
    tab.type("Teeth", teeth)
    tab.click("{ink} ink")
    tab.click(nib)
    roll_to_the_end(tab)
  }

  tab.click("Hide pass 2")
  tab.click(each("Free", "A6"))
  (svg, image) = download_both(tab)
  (paper, inked) = painted(svg, image)
  expect inked.count((_, color) => color is not none) > 20_000

  var wrong = List<(Int, Int)>()
  for index in 0..image.width * image.height {
    expected = (inked.get(index) else some(paper)) else continue
    if not expected.matches(image.pixel(index)) {
      wrong.push((index % image.width, index / image.width))
    }
  }

  expect wrong[..min(wrong.size, 10)] == []
}

// Each ink is 80% of its own color and 20% of the paper's.
test "the PNG's commonest colors are the paper's and the two inks'" {
  set_time_limit(180s)
  (_, image) = download_both(open_with_two_passes())
  expect image.pixel(0) == [0x12, 0x17, 0x2b, 255]
  var counts = Map<List<u8>, Int>()
  for index in 0..image.width * image.height by 7 {
    counts.get_or_insert(image.pixel(index), 0) += 1
  }

  commonest = counts.keys().sorted_by(color => -counts[color])
  expect Color.read("#12172b").matches(commonest[0])
  expect Color { red: 90.0, green: 148.6, blue: 212.6 }.matches(commonest[1])
  expect Color { red: 207.6, green: 171.8, blue: 90.2 }.matches(commonest[2])
}

// Its lines are thinner than a pixel, so this only asks which pixels have ink.
test "the album keeps a thumbnail with ink where the SVG has it, and nowhere else" {
  set_time_limit(180s)
  tab = open_with_two_passes()
  tab.click("Hide pass 1")
  (page, width) = each(("Free", 320), ("A4", 226))
  tab.click(page)
  tab.click("Save")
  tab.click("Download SVG")
  tab.click("Keep in album")
  expect becomes_true(20s, () => tab.is_visible("Kept"))
  tab.click("Close")
  image = kept_thumbnail(tab)
  (paper, near_ink) = painted(tab.downloads()[0].text(), image)
  inked = List
    .filled_by(image.width * image.height, index => index)
    .filter(index => not paper.matches(image.pixel(index)))
  expect (image.width, image.height) == (width, 320) and inked.all(index => near_ink.has(index))
  expect 2 * inked.size > near_ink.size
}

const mm_per_pixel = 25.4 / 300.0

// The middles of the pixels that differ, in millimetres from the page's corner.
fn differences(image: Image, other: fn(Size) -> List<u8>) -> List<Vector> {
  var places = List<Vector>()
  for index in 0..image.width * image.height {
    if image.pixel(index) == other(index) { continue }
    places.push(
      Vector { x: F64(index % image.width) + 0.5, y: F64(index / image.width) + 0.5 } * mm_per_pixel
    )
  }

  places
}

// The odd words have letters that stick out of their lines, or that come from other faces.
test "in the PNG nothing is in the margin, and no letter is within 3 mm of the lace" {
  set_time_limit(180s)
  tab = open_on_tea_card()
  words = each(
    "Tea & <cake>\nFrom all of us",
    "ff🎂 W\u{301}\u{302}\u{303}\u{308}\u{30a} שלום jf\n\nj\u{323}\u{324}\u{325}\u{330}WWWWWWWWf",
  )
  if words.contains("🎂") {
    for button in ["Clear", "Frame"] { tab.click(button) }
    roll_wheel(tab, 23, hole: 100)
  }

  tab.type("Words", "")
  lace = png_helpers.decode(print_helpers.download_png(tab))
  tab.type("Words", words)
  (svg, card) = download_both(tab)
  marks = Bounds.of(differences(card, _ => [0x12, 0x17, 0x2b, 255]))
  expect marks.low.x > 10.0 and marks.high.x < 95.0 and marks.low.y > 10.0 and marks.high.y < 138.0
  expect marks.size().x > 84.0 or marks.size().y > 127.0

  letters = differences(card, index => lace.pixel(index))
  box = Bounds.of(letters)
  expect letters.size > 5000 and box.middle().distance_to(Vector { x: 52.5, y: 74.0 }) < 3.0
  [line] = lines_of(svg) else panic("one pass")
  expect 3.0 - mm_per_pixel < distance_to_box(line.points, box) - line.reach < 5.5
}

// Cream's Gold is #a87400, and one line of ink is 80% opaque.
test "without paper, both downloads are transparent but for the ink, and the album has paper" {
  set_time_limit(180s)
  tab = open_on_dense_circle()
  tab.click("Cream")
  tab.click(each("Free", "A4"))
  on_paper = print_helpers.download_svg(tab)
  tab.click("Save")
  expect not tab.is_checked("Without paper")
  for button in ["Without paper", "Download SVG", "Download PNG", "Keep in album"] {
    tab.click(button)
  }

  expect becomes_true(20s, () => tab.downloads().size == 3 and tab.is_visible("Kept"))

  svg = tab.downloads()[1].text()
  expect on_paper.contains("<rect") and svg.contains(`stroke="#a87400"`)
  expect svg.lines() == on_paper.lines().filter(line => not line.starts_with("<rect"))
  image = png_helpers.decode(tab.downloads()[2].body)
  count = image.width * image.height
  for index in [0, image.width - 1, count - image.width, count - 1, count / 2 + image.width / 2] {
    expect image.pixel(index)[3] == 0
  }

  var inked = 0
  for index in 0..count by 7 {
    [red, green, blue, alpha] = image.pixel(index) else panic("a pixel")
    if alpha < 200 { continue }
    expect Color.read("#a87400").matches([red, green, blue, 255])
    inked += 1
  }

  expect inked > 10_000
  tab.click("Close")
  expect kept_thumbnail(tab).pixel(0) == [0xfb, 0xf6, 0xea, 255]
}

test "a thumbnail has the words, in their own ink" {
  set_time_limit(120s)
  tab = open_on_tea_card()
  tab.type("Words", "Hi")
  tab.type("Ink of the words", "Sky")
  keep_sheet(tab)
  image = kept_thumbnail(tab)
  sky = Color.read("#6cb4ff")
  expect List
      .filled_by(image.width * image.height, index => index)
      .count(index => sky.matches(image.pixel(index)))
    > 50
}
