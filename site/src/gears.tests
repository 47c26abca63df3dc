import test_tabs { BrowserTab, css, open_tab, wait }
import ./helpers { points_on }
import ./page_helpers { laps, open_on_circle, open_on_dense_circle, read_attribute, roll_wheel }

with test_tabs

// How far each point of each closed curve in a path is from the origin, to the nearest unit.
fn radii(tab: BrowserTab, selector: Str) -> List<List<Int>> {
  curves = read_attribute(tab, selector, "d").split('Z').list().filter(curve => curve != "")
  curves.map(curve => points_on(curve)[1..].map(point => point.length().round().to_int_clamped()))
}

// The rims have radii of 312 and 60. The last point of each curve is where the two gears first
// meet.
test "the gears have the teeth that the page says, and mesh, with the ring's band out of the way" {
  tab = open_on_circle()
  tab.set_frame_rate(2)
  (side, tooth, gap, band) = each(("Inside", 309, 315, 329), ("Outside", 315, 309, 295))
  tab.click(side)
  tab.type("Teeth", "30")
  wait(2s)

  [wheel] = radii(tab, ".wheel-body") else panic("a wheel is one curve")
  expect wheel == List.filled_by(60, step => if step % 2 == 0 { 57 } else { 63 })
  [teeth, back] = radii(tab, ".ring") else panic("a ring is two curves")
  expect teeth.size == 312
  for step, radius in teeth {
    expect (radius - if step % 2 == 0 { tooth } else { gap }).abs() <= 1
  }

  expect back.all(radius => (radius - band).abs() <= 1)
}

test "the view stays back for wide lace after its wheel is put away" {
  tab = open_on_circle()
  tab.click("Outside")
  roll_wheel(tab, 52, hole: 150)
  tab.click("Inside")

  // The pen reached 312 + 104 + 156 from the middle.
  expect tab.attribute(css("svg.ink"), "viewBox") == "-600 -600 1200 1200"
  tab.click("Clear")
  expect tab.attribute(css("svg.ink"), "viewBox") == "-500 -500 1000 1000"
}

fn gears_shown(tab: BrowserTab) -> List<Int> {
  [".ring", ".wheel", ".tightest", ".preview"].map(part => tab.count(css(part)))
}

// The example, with a wheel set out that it has no pass for.
fn open_with_lifted_gears() -> BrowserTab {
  tab = open_tab("/")
  tab.type("Teeth", "20")
  expect gears_shown(tab) == [1, 1, 1, 1]
  tab.click("Lift the gears")
  expect gears_shown(tab) == [0, 0, 0, 0] and tab.count(css(".pass")) == 4
  expect tab.attribute("Lift the gears", "aria-pressed") == "true" and tab.is_disabled("Undo")
  tab
}

test "lifted gears come back at a second press, a roll, or a change of ring or wheel" {
  tab = open_with_lifted_gears()
  match each(0..9) {
    0 => tab.click("Lift the gears")
    1 => tab.click("Roll")
    2 => tab.press("r")
    3 => tab.click("Heart")
    4 => tab.type("Smoothing", "40")
    5 => tab.type("Teeth", "21")
    6 => tab.type("Pen hole", "60")
    7 => tab.type("Shift", "1")
    else => tab.click("Outside")
  }

  expect gears_shown(tab)[..2] == [1, 1]
  expect tab.attribute("Lift the gears", "aria-pressed") == "false"
}

test "they stay lifted while the pen, the paper, the passes and the page are changed" {
  tab = open_with_lifted_gears()
  for button in ["Lime ink", "Bold", "Cream", "Hide pass 2", "A4", "Undo"] { tab.click(button) }
  tab.type("Words", "Hi")
  expect gears_shown(tab) == [0, 0, 0, 0]
}

test "lifting is no step for Undo, and Replay puts the gears back" {
  tab = open_on_dense_circle()
  tab.click("Lift the gears")
  expect gears_shown(tab) == [0, 0, 0, 0] and tab.count(css(".pass path")) == 31
  tab.click("Replay")
  expect gears_shown(tab) == [1, 1, 0, 0]
  tab.click("Undo")
  expect tab.count(css(".pass")) == 0
}

test "a pass rolls on under lifted gears, whose wheel can't be held until they're back" {
  tip = "Drag the wheel clockwise to turn it by hand"
  tab = open_on_dense_circle()
  for button in ["Replay", "Lift the gears", "Pause"] { tab.click(button) }
  expect gears_shown(tab) == [0, 0, 0, 0] and laps(tab) == "Lap 1 of 31" and not tab.is_visible(tip)
  for button in ["Resume", "Pause"] { tab.click(button) }
  expect gears_shown(tab) == [1, 1, 0, 0] and tab.is_visible(tip)
}

test "the dashed circle lies over all the ink, on a band of bare paper" {
  tab = open_tab("/")
  expect tab.count(css(".ink ~ .wet ~ .gears .backing + .tightest")) == 1
  for name in ["cx", "cy", "r"] {
    expect tab.attribute(css(".backing"), name) == tab.attribute(css(".tightest"), name)
  }
}
