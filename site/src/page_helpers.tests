import test_tabs { BrowserTab, css, open_tab }
import ./vector { Vector }

// Where these points of the paper are within the stage, in pixels.
pub fn pixels(tab: BrowserTab, points: [Vector]) -> List<Vector> {
  view_box = tab.attribute(css("svg.ink"), "viewBox") else panic("the stage has a viewBox")
  width = view_box.words().list()[2].to_float() else panic("a number")
  on_screen = tab.bounding_box(css("#stage")).width
  points.map(point => (point / width + Vector { x: 0.5, y: 0.5 }) * on_screen)
}

pub fn move_along(tab: BrowserTab, points: [Vector]) {
  for at in pixels(tab, points) { tab.point_at(css("#stage"), at.x, at.y) }
}

pub fn begin_stroke(tab: BrowserTab, points: [Vector]) {
  move_along(tab, points[..1])
  tab.pointer_down()
  move_along(tab, points[1..])
}

pub fn draw(tab: BrowserTab, points: [Vector]) {
  begin_stroke(tab, points)
  tab.pointer_up()
}

pub fn ring_teeth(tab: BrowserTab) -> Text { tab.texts(css("#ring-teeth")).join("") }

// The circle has 156 teeth and a radius of 312.
pub fn open_on_circle() -> BrowserTab {
  tab = open_tab("/")
  tab.click("Circle")
  tab
}

pub fn laps(tab: BrowserTab) -> Text { tab.texts(css("#laps")).join("") }

pub fn roll_to_the_end(tab: BrowserTab) {
  tab.click("Roll")
  tab.click("Finish now")
}
