import test_tabs { BrowserTab, becomes_true, css, open_tab, wait }
import ./helpers { numbers, points_on }
import ./saved { SavedSheet }
import ./vector { Bounds, Vector }

pub fn read_attribute(tab: BrowserTab, selector: Str, name: Str) -> Text {
  tab.attribute(css(selector), name) else panic("{selector} has {name}")
}

pub fn read_number(tab: BrowserTab, selector: Str, name: Str) -> F64 {
  [number] = numbers(read_attribute(tab, selector, name)) else panic("{name} is one number")
  number
}

pub fn read_count(tab: BrowserTab, selector: Str, name: Str) -> Int {
  read_attribute(tab, selector, name).to_int() else panic("{name} is a whole number")
}

pub fn read_points(tab: BrowserTab, selector: Str) -> List<Vector> {
  points_on(read_attribute(tab, selector, "d"))
}

pub fn slider_end(tab: BrowserTab, label: Str) -> Int {
  read_count(tab, "[aria-label={label}]", "max")
}

// The part of the paper that the table shows.
pub fn shown_paper(tab: BrowserTab) -> Bounds {
  [x, y, width, height] = numbers(read_attribute(tab, "svg.ink", "viewBox")) else panic("a viewBox")
  Bounds { low: Vector { x, y }, high: Vector { x: x + width, y: y + height } }
}

// The ring's teeth and gaps in turn. The first comes again at the end.
pub fn drawn_teeth(tab: BrowserTab) -> List<Vector> {
  points_on(read_attribute(tab, ".ring", "d").cut('Z').0)
}

// A tooth and its gap lie to either side of the ring's rim.
pub fn drawn_rim(tab: BrowserTab) -> List<Vector> {
  teeth = drawn_teeth(tab)
  List.filled_by(teeth.size - 1, at => teeth[at].toward(teeth[at + 1], 0.5))
}

pub data DrawnWheel { hub: Vector, pen: Vector }

pub fn drawn_wheel(tab: BrowserTab) -> DrawnWheel {
  transform = read_attribute(tab, ".wheel", "transform")
  [x, y, degrees] = numbers(transform, marks: ["translate(", "rotate(", ")"]) else panic("a pose")
  arm = Vector.at_angle(degrees.to_radians()) * read_number(tab, ".pen", "cx")
  DrawnWheel { hub: Vector { x, y }, pen: Vector { x, y } + arm }
}

// Where these points of the paper are within the stage, in pixels.
pub fn pixels(tab: BrowserTab, points: [Vector]) -> List<Vector> {
  width = shown_paper(tab).size().x
  on_screen = tab.bounding_box(css("#stage")).width
  points.map(point => (point / width + Vector { x: 0.5, y: 0.5 }) * on_screen)
}

pub fn move_along(tab: BrowserTab, points: [Vector]) {
  for at in pixels(tab, points) { tab.point_at(css("#stage"), at.x, at.y) }
}

pub fn begin_stroke(tab: BrowserTab, points: [Vector]) {
  move_along(tab, points[..1])
  tab.pointer_down()
  move_along(tab, points[1..])
}

pub fn draw(tab: BrowserTab, points: [Vector]) {
  begin_stroke(tab, points)
  tab.pointer_up()
}

// These points are shares of the table's width and height, whatever part of the paper it shows.
pub fn begin_stroke_on_screen(tab: BrowserTab, shares: [Vector]) {
  width = tab.bounding_box(css("#stage")).width
  for index, share in shares {
    tab.point_at(css("#stage"), share.x * width, share.y * width)
    if index == 0 { tab.pointer_down() }
  }
}

pub fn draw_on_screen(tab: BrowserTab, shares: [Vector]) {
  begin_stroke_on_screen(tab, shares)
  tab.pointer_up()
}

pub fn ring_teeth(tab: BrowserTab) -> Text { tab.texts(css("#ring-teeth")).join("") }

// The circle has 156 teeth and a radius of 312.
pub fn open_on_circle() -> BrowserTab {
  tab = open_tab("/")
  tab.click("Circle")
  tab
}

pub fn laps(tab: BrowserTab) -> Text { tab.texts(css("#laps")).join("") }

pub fn roll_to_the_end(tab: BrowserTab) {
  tab.click("Roll")
  tab.click("Finish now")
}

// Unless it's given, the pen hole stays where it is.
pub fn roll_wheel(tab: BrowserTab, teeth: Int, hole: Int? = none) {
  tab.type("Teeth", "{teeth}")
  if hole is some(percent) { tab.type("Pen hole", "{percent}") }
  roll_to_the_end(tab)
}

// Lays a gold pass of 5 laps inside the circle, and then a bold blue one of 8 laps outside it.
pub fn open_with_two_passes() -> BrowserTab {
  tab = open_on_circle()
  roll_two_passes(tab)
  tab
}

pub fn roll_two_passes(tab: BrowserTab) {
  tab.type("Teeth", "30")
  tab.click("Gold ink")
  roll_to_the_end(tab)
  tab.click("Outside")
  tab.type("Teeth", "32")
  tab.click("Sky ink")
  tab.click("Bold")
  roll_to_the_end(tab)
}

pub fn keep_sheet(tab: BrowserTab) {
  tab.click("Save")
  tab.click("Keep in album")
  expect becomes_true(20s, () => tab.is_visible("Kept"))
  expect tab.is_disabled("Kept")
  close_dialog(tab)
}

pub fn open_album(tab: BrowserTab) {
  tab.click("Album")
  wait(1s)
}

// It's named as its tile is, such as "sheet 1" or "cleared sheet 2".
pub fn open_sheet(tab: BrowserTab, name: Str) {
  open_album(tab)
  tab.click("Open {name}")
  wait(1s)
}

pub fn close_dialog(tab: BrowserTab) {
  tab.click("Close")
  wait(1s)
}

// The notices that are showing, oldest first.
pub fn notices(tab: BrowserTab) -> List<Text> {
  tab.texts(css(".toast")).reversed().map(toast => toast.replace(" ×", ""))
}

// What the list of passes says of each, from the top down.
pub fn pass_rows(tab: BrowserTab) -> List<Text> { tab.texts(css(".pass-row small")) }

pub fn saved_sheet(tab: BrowserTab) -> SavedSheet {
  saved.read(tab.stored(:unsent, "sheet") else "") else panic("a sheet is stored")
}

// The color, width and number of laps of each pass on the paper, from the bottom up.
pub fn inked(tab: BrowserTab) -> List<Text> {
  var passes = List<Text>()
  for number in 1..=tab.count(css(".pass")) {
    pass = ".pass:nth-of-type({number})"
    color = tab.attribute(css(pass), "stroke") else ""
    width = tab.attribute(css(pass), "stroke-width") else ""
    passes.push("{color} {width} {tab.count(css("{pass} path"))}")
  }

  passes
}

pub const gold_pass = "#ffd166 1.4 5"
pub const blue_pass = "#6cb4ff 2.6 8"

// One gold pass of 31 laps, inside the circle.
pub fn open_on_dense_circle() -> BrowserTab {
  tab = open_on_circle()
  roll_wheel(tab, 31, hole: 88)
  tab
}

// What the Page panel shows as chosen, such as "Upright A4 10 mm".
pub fn chosen_page(tab: BrowserTab) -> Text {
  tab.texts(css(`[aria-labelledby="page-title"] [aria-pressed="true"], #margin`)).join(" ")
}

pub fn rect_at(tab: BrowserTab, selector: Str) -> Bounds {
  [x, y, width, height] = ["x", "y", "width", "height"].map(
    name => read_number(tab, selector, name)
  ) else panic("four numbers")
  Bounds { low: Vector { x, y }, high: Vector { x: x + width, y: y + height } }
}

pub const no_room_for_words = "There's no room for the words, so they're left out."

pub fn words_outcome(tab: BrowserTab) -> Text { tab.texts(css("#words-outcome")).join("") }

// The dense circle on A6, with two lines of words that an SVG has to escape.
pub fn open_on_tea_card() -> BrowserTab {
  tab = open_on_dense_circle()
  tab.click("A6")
  tab.type("Words", "Tea & <cake>\nFrom all of us")
  tab
}
