import test_tabs { BrowserTab, css, wait }
import ./helpers { points_on }
import ./page_helpers { open_on_circle, roll_to_the_end }

with test_tabs

// How far each point of each closed curve in a path is from the origin, to the nearest unit.
fn radii(tab: BrowserTab, selector: Str) -> List<List<Int>> {
  curves =
    (tab.attribute(css(selector), "d") else "").split('Z').list().filter(curve => curve != "")
  curves.map(curve => points_on(curve)[1..].map(point => point.length().round().to_int_clamped()))
}

// The rims have radii of 312 and 60. The last point of each curve is where the two gears first
// meet.
test "the gears have the teeth that the page says, and mesh, with the ring's band out of the way" {
  tab = open_on_circle()
  tab.set_frame_rate(2)
  (side, tooth, gap, band) = each(("Inside", 309, 315, 329), ("Outside", 315, 309, 295))
  tab.click(side)
  tab.type("Teeth", "30")
  wait(2s)

  [wheel] = radii(tab, ".wheel-body") else panic("a wheel is one curve")
  expect wheel == List.filled_by(60, step => if step % 2 == 0 { 57 } else { 63 })
  [teeth, back] = radii(tab, ".ring") else panic("a ring is two curves")
  expect teeth.size == 312
  for step, radius in teeth {
    expect (radius - if step % 2 == 0 { tooth } else { gap }).abs() <= 1
  }

  expect back.all(radius => (radius - band).abs() <= 1)
}

test "the view stays back for wide lace after its wheel is put away" {
  tab = open_on_circle()
  tab.click("Outside")
  tab.type("Teeth", "52")
  tab.type("Pen hole", "150")
  roll_to_the_end(tab)
  tab.click("Inside")

  // The pen reached 312 + 104 + 156 from the middle.
  expect tab.attribute(css("svg.ink"), "viewBox") == "-600 -600 1200 1200"
  tab.click("Clear")
  expect tab.attribute(css("svg.ink"), "viewBox") == "-500 -500 1000 1000"
}
