import test_tabs { BrowserTab, css, open_tab, wait }
import ./helpers { counts_in, plain_suggestions, polygon }
import ./page_helpers { draw, drawn_rim, open_on_circle, read_number, ring_teeth, slider_end }
import ./vector { Vector }

with test_tabs

// The circle has 156 teeth, which is 12 times 13, and a fifth of that is 31.2.
test "the suggestions give their teeth and laps, and the preview follows the one that's picked" {
  tab = open_tab("/")
  tab.click("Circle")
  expect tab.texts(css(".suggestion small"))
    == ["30 teeth 5 laps", "33 teeth 11 laps", "31 teeth 31 laps"]
  (label, teeth, laps) =
    each(("Sparse lace", "30", 5), ("Medium lace", "33", 11), ("Dense lace", "31", 31))
  tab.click(label)
  expect tab.value("Teeth") == teeth
  expect tab.attribute(css(".suggestion[aria-pressed=true]"), "aria-label") == label
  expect tab.count(css(".preview path")) == laps
}

test "on the circle, Sparse has half of Medium's petals" {
  tab = open_on_circle()
  tab.click("Medium lace")
  expect tab.texts(css("#gearing")) == ["33 teeth on 156 make 52 petals"]
  tab.click("Sparse lace")
  expect tab.texts(css("#gearing")) == ["30 teeth on 156 make 26 petals"]
}

test "a wheel that's too large for a new ring, or for its other side, is put away" {
  tab = open_tab("/")
  tab.click("Circle")
  expect tab.texts(css(".limit")) == ["Every wheel fits inside."]
  expect tab.count(css(".tightest")) == 0
  tab.type("Teeth", "64")

  tab.click("Bean")
  largest = slider_end(tab, "Teeth")
  expect 20 < largest < 50
  expect tab.value("Teeth") == "{largest}"
  expect tab.texts(css(".limit"))
    == ["Up to {largest} teeth fit inside. The dashed circle marks the tightest spot."]
  expect tab.count(css(".tightest")) == 1

  tab.click("Outside")
  expect tab.value("Teeth") == "64"
}

test "each side is offered its own wheels, from 8 teeth up" {
  tab = open_tab("/")
  tab.click(each("Heart", "Star", "Clover"))
  tab.type("Smoothing", each("14", "28"))
  for side in ["Inside", "Outside"] {
    tab.click(side)
    [ring] = counts_in(ring_teeth(tab)) else panic("one count")
    largest = slider_end(tab, "Teeth")
    expect tab.attribute("Teeth", "min") == "8"
    offered = tab.texts(css(".suggestion small")).map(text => counts_in(text).first())
    expect offered == plain_suggestions(ring, largest)
  }
}

test "more smoothing makes room for larger wheels" {
  tab = open_tab("/")
  tab.click("Heart")
  tab.type("Smoothing", "14")
  expect slider_end(tab, "Teeth") is 12..=22
  tab.type("Smoothing", "50")
  expect slider_end(tab, "Teeth") is 46..=64
}

test "the shift stops short of the next petal, and starts over with a new wheel" {
  tab = open_tab("/")
  tab.click("Circle")
  tab.click("Sparse lace")
  expect tab.attribute("Shift", "max") == "5"
  tab.type("Shift", "3")
  expect tab.value("Shift") == "3"
  tab.type("Teeth", "32")
  expect tab.value("Shift") == "0"
  tab.click("Dense lace")
  expect tab.value("Shift") == "0" and tab.is_disabled("Shift")
}

test "a pen hole beyond the rim gets an arm" {
  tab = open_tab("/")
  tab.type("Teeth", "30")
  tab.type("Pen hole", "80")
  expect tab.attribute(css(".pen"), "cx") == "48" and tab.count(css(".arm")) == 0
  tab.type("Pen hole", "150")
  expect tab.attribute(css(".pen"), "cx") == "90" and tab.count(css(".arm")) == 1
}

// Two pads that almost touch, on a band that's too thin for any wheel.
const earmuffs = polygon([
  (-280, 250), (-280, -150), (280, -150), (280, 250), (12, 250), (12, 30),
  (256, 30), (256, -126), (-256, -126), (-256, 30), (-12, 30), (-12, 250),
])

test "a loop that's pinched on both sides offers no wheel at all" {
  tab = open_on_circle()
  tab.type("Smoothing", "14")
  draw(tab, earmuffs)
  expect tab.is_disabled("Inside") and tab.is_disabled("Outside") and tab.is_disabled("Roll")
  expect tab.count(css(".suggestion, .wheel")) == 0
  expect tab.texts(css(".limit")).map(text => text.cut(',').0)
    == ["No wheel fits inside", "No wheel fits outside"]
  tab.press("r")
  expect tab.count(css(".pass")) == 0
}

test "a loop with a narrow waist sends the wheel outside" {
  tab = open_on_circle()
  tab.type("Smoothing", "14")
  draw(tab, polygon([
    (-400, -120), (-150, -120), (-150, -12), (150, -12), (150, -120), (400, -120),
    (400, 120), (150, 120), (150, 12), (-150, 12), (-150, 120), (-400, 120),
  ]))
  expect tab.is_disabled("Inside") and tab.attribute("Outside", "aria-pressed") == "true"
  expect not tab.is_disabled("Roll")
}

// This goes by the drawing alone.
test "the dashed circle just fits the ring that's drawn, and every wheel on offer is smaller" {
  tab = open_tab("/")
  tab.set_frame_rate(2)
  tab.click(each("Heart", "Clover"))
  tab.click(each("Inside", "Outside"))
  wait(2s)
  middle = Vector { x: read_number(tab, ".tightest", "cx"), y: read_number(tab, ".tightest", "cy") }
  nearest = drawn_rim(tab).map(point => point.distance_to(middle)).min()
  radius = read_number(tab, ".tightest", "r")
  expect (nearest else 0.0).is_near(radius, 0.5)
  expect 2.0 * F64(slider_end(tab, "Teeth")) == radius - 4.0
}

test "the keyboard shows the sliders' tips" {
  tab = open_on_circle()
  tab.press_in("Teeth", "tab")
  wait(1s)
  expect tab.is_visible("Past 100%, the pen reaches over the rim and draws loops")
  tab.press("tab")
  wait(1s)
  expect tab.is_visible("Start some teeth along, to weave between an earlier pass")
}
