import math { tau }
import test_tabs { BrowserTab, css, open_tab, wait }
import ./helpers { ellipse, polygon }
import ./page_helpers {
  begin_stroke, draw, draw_on_screen, drawn_teeth, laps, move_along, notices, open_on_circle,
  pixels, read_count, ring_teeth, saved_sheet,
}
import ./saved { SavedSheet }
import ./vector { Bounds, Vector }

with test_tabs

const circle = ellipse(195.0, 195.0, count: 24)

const not_a_loop = "That's a line, not a loop. Bring it back toward where it began."

// A ring of 96 teeth has a radius of 192, and its teeth stand 2.7 to each side of that.
test "a loop grows teeth where it was drawn" {
  tab = open_on_circle()
  draw(tab, circle.map(point => point + Vector { x: 150.0, y: -80.0 }))
  expect ring_teeth(tab) == "96 teeth"
  wait(1s)
  points = drawn_teeth(tab)[1..]
  middle = Bounds.of(points).middle()
  expect middle.distance_to(Vector { x: 150.0, y: -80.0 }) < 5.0
  expect points.size == 192
  expect points.count(point => point.distance_to(middle) < 192.0) == 96
}

test "a loop that's left open, drawn backward or overshot still makes its ring" {
  set_time_limit(120s)
  tab = open_on_circle()
  draw(tab, each([
    circle[..21].list(),
    circle.reversed(),
    circle + circle[..4].map(point => point * 1.02),
  ]))
  expect ring_teeth(tab) == "96 teeth"
}

test "a line, a sliver or a speck is refused with advice, and a click does nothing" {
  tab = open_on_circle()
  draw(tab, polygon([(0, 0)]))
  draw(tab, polygon([(0, 0), (5, 0), (10, 0)]))
  expect notices(tab) == []
  draw(tab, polygon([(-300, 0), (0, 0), (300, 0)]))
  expect notices(tab) == [not_a_loop]
  draw(tab, polygon([(-300, 0), (300, 0), (-290, 0)]))
  expect tab.is_visible("That loop is too thin for a ring. Give it more room inside.")
  draw(tab, ellipse(20.0, 20.0, count: 8))
  expect tab.is_visible("That loop is too small for teeth. Draw a bigger one.")
  expect ring_teeth(tab) == "156 teeth"
}

test "a swipe up a phone's paper leaves the ring and its lace alone" {
  set_time_limit(120s)
  tab = open_tab("/")
  tab.resize(390, 844)
  stage = css("#stage")
  tab.finger_down(stage, 180.0, 280.0)
  for step in 1..=10 {
    share = F64(step) / 10.0
    tab.finger_move(stage, 180.0 + 40.0 * share * (1.0 - share), 280.0 - 200.0 * share)
  }

  tab.finger_up()
  expect ring_teeth(tab) == "168 teeth" and tab.count(css(".pass")) == 4
  expect notices(tab) == [not_a_loop]
  expect tab.is_disabled("Undo") and tab.is_visible("Pause")
}

// Their ends are 77%, 73% and 64% of their lengths apart.
test "a wide V is a line, but a narrower one and a half circle make rings" {
  set_time_limit(120s)
  tab = open_on_circle()
  draw(tab, polygon([(-310, -126), (0, 127), (310, -126)]))
  expect ring_teeth(tab) == "156 teeth" and tab.is_visible(not_a_loop)
  draw(tab, polygon([(-290, -140), (0, 135), (290, -140)]))
  expect ring_teeth(tab) == "84 teeth"
  draw(tab, ellipse(300.0, 300.0, count: 40)[..21])
  expect ring_teeth(tab) == "120 teeth"
}

fn sheet_from_drag_out_to(percent: Int) -> SavedSheet {
  tab = open_tab("/", browser: "out to {percent}")
  tab.click("Circle")
  corners =
    polygon([(30, 30), (70, 30), (percent, 30), (percent, 70), (70, 70), (30, 70), (30, 31)])
  draw_on_screen(tab, corners.map(corner => corner / 100.0))
  expect ring_teeth(tab) == "168 teeth"
  saved_sheet(tab)
}

test "a drag that runs off the table draws along its edge" {
  set_time_limit(120s)
  expect sheet_from_drag_out_to(130) == sheet_from_drag_out_to(100)
}

test "Escape abandons a stroke" {
  tab = open_on_circle()
  begin_stroke(tab, circle)
  expect tab.count(css(".stroke")) == 1
  tab.press("escape")
  expect tab.count(css(".stroke")) == 0
  tab.pointer_up()
  expect ring_teeth(tab) == "156 teeth"
}

test "a second finger is ignored, and an interrupted touch draws nothing" {
  set_time_limit(120s)
  tab = open_on_circle()
  stage = css("#stage")
  is_interrupted = each(false, true)
  path = pixels(tab, ellipse(200.0, 200.0, count: 12))
  tab.finger_down(stage, path[0].x, path[0].y)
  tab.finger_down(stage, 20.0, 20.0, finger: 2)
  tab.finger_move(stage, 60.0, 20.0, finger: 2)
  tab.finger_up(finger: 2)
  for point in path[1..] { tab.finger_move(stage, point.x, point.y) }
  if is_interrupted { tab.cancel_touch() } else { tab.finger_up() }
  expect tab.count(css(".stroke")) == 0
  expect ring_teeth(tab) == if is_interrupted { "156 teeth" } else { "96 teeth" }
}

test "the view draws back for a large wheel, and a loop is still drawn under the pointer" {
  tab = open_on_circle()
  tab.click("Outside")
  tab.type("Teeth", "64")
  expect tab.attribute(css("svg.ink"), "viewBox") == "-600 -600 1200 1200"
  draw(tab, circle)
  expect ring_teeth(tab) == "96 teeth"
}

// The hub of a wheel of 30 teeth goes round at 312 - 60 from the middle, from the top.
fn hub_path(eighths: [Int]) -> List<Vector> {
  eighths.map(eighth => Vector.at_angle(tau * F64(eighth - 2) / 8.0) * 252.0)
}

fn open_paused() -> BrowserTab {
  tab = open_on_circle()
  tab.type("Teeth", "30")
  tab.click("Roll")
  tab.click("Pause")
  tab
}

fn steps_rolled(tab: BrowserTab) -> Int { read_count(tab, "progress", "value") }

test "a paused wheel follows the hand forward, and never backward" {
  tab = open_paused()
  begin_stroke(tab, hub_path([0, 1, 2]))
  expect steps_rolled(tab) == 78
  move_along(tab, hub_path([1]))
  expect steps_rolled(tab) == 78
  tab.pointer_up()
  expect tab.is_visible("Resume") and ring_teeth(tab) == "156 teeth"
}

test "no hand can turn the wheel past home" {
  set_time_limit(120s)
  tab = open_paused()
  begin_stroke(tab, hub_path(List.filled_by(44, eighth => eighth)))
  tab.pointer_up()
  expect laps(tab) == "Home after 5 laps" and steps_rolled(tab) == 1560
  expect tab.count(css(".pass")) == 1
}

test "a loop that's begun away from a paused wheel is a new loop" {
  tab = open_paused()
  draw(tab, circle)
  expect ring_teeth(tab) == "96 teeth" and tab.count(css(".pass path")) == 5
}
