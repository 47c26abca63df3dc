import test_tabs { css, wait }
import ./helpers { ellipse, points_on, polygon }
import ./page_helpers { begin_stroke, draw, open_on_circle, pixels, ring_teeth }
import ./vector { Bounds }

with test_tabs

const circle = ellipse(195.0, 195.0, count: 24)

// A ring of 96 teeth has a radius of 192, and its teeth stand 2.7 to each side of that.
test "a loop grows teeth where it was drawn" {
  tab = open_on_circle()
  draw(tab, circle.map(point => point + Vector { x: 150.0, y: -80.0 }))
  expect ring_teeth(tab) == "96 teeth"
  wait(1s)
  (rim, _) = (tab.attribute(css(".ring"), "d") else "").cut('Z')
  points = points_on(rim)[1..]
  middle = Bounds.of(points).middle()
  expect middle.distance_to(Vector { x: 150.0, y: -80.0 }) < 5.0
  expect points.size == 192
  expect points.count(point => point.distance_to(middle) < 192.0) == 96
}

test "a loop that's left open, drawn backward or overshot still makes its ring" {
  tab = open_on_circle()
  draw(tab, each([
    circle[..21].list(),
    circle.reversed(),
    circle + circle[..4].map(point => point * 1.02),
  ]))
  expect ring_teeth(tab) == "96 teeth"
}

test "a line or a speck is refused with advice, and a click does nothing" {
  tab = open_on_circle()
  draw(tab, polygon([(0, 0)]))
  expect tab.count(css(".toast")) == 0
  draw(tab, polygon([(-300, 0), (0, 0), (300, 0)]))
  expect tab.is_visible("That loop is too thin for a ring. Give it more room inside.")
  draw(tab, ellipse(20.0, 20.0, count: 8))
  expect tab.is_visible("That loop is too small for teeth. Draw a bigger one.")
  expect ring_teeth(tab) == "156 teeth"
}

test "Escape abandons a stroke" {
  tab = open_on_circle()
  begin_stroke(tab, circle)
  expect tab.count(css(".stroke")) == 1
  tab.press("escape")
  expect tab.count(css(".stroke")) == 0
  tab.pointer_up()
  expect ring_teeth(tab) == "156 teeth"
}

test "a second finger is ignored, and an interrupted touch draws nothing" {
  tab = open_on_circle()
  stage = css("#stage")
  is_interrupted = each(false, true)
  path = pixels(tab, ellipse(200.0, 200.0, count: 12))
  tab.finger_down(stage, path[0].x, path[0].y)
  tab.finger_down(stage, 20.0, 20.0, finger: 2)
  tab.finger_move(stage, 60.0, 20.0, finger: 2)
  tab.finger_up(finger: 2)
  for point in path[1..] { tab.finger_move(stage, point.x, point.y) }
  if is_interrupted { tab.cancel_touch() } else { tab.finger_up() }
  expect tab.count(css(".stroke")) == 0
  expect ring_teeth(tab) == if is_interrupted { "156 teeth" } else { "96 teeth" }
}

test "the view draws back for a large wheel, and a loop is still drawn under the pointer" {
  tab = open_on_circle()
  tab.click("Outside")
  tab.type("Teeth", "64")
  expect tab.attribute(css("svg.ink"), "viewBox") == "-600 -600 1200 1200"
  draw(tab, circle)
  expect ring_teeth(tab) == "96 teeth"
}
