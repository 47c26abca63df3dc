import math { tau }
import test_tabs { BrowserTab, becomes_true, css, wait }
import ./page_helpers { drawn_wheel, laps, open_on_circle, read_points, roll_to_the_end }
import ./vector { Vector }

with test_tabs

// Its wheel has 30 teeth, and 5 laps of 156 teeth are 26 turns of that.
fn open_on_sparse_lace() -> BrowserTab {
  tab = open_on_circle()
  tab.type("Teeth", "30")
  tab.set_frame_rate(10)
  tab
}

fn lap_drawn(tab: BrowserTab, number: Int) -> List<Vector> {
  read_points(tab, ".pass path:nth-of-type({number})")
}

test "the wheel counts off its laps, and stops by itself where it began" {
  tab = open_on_sparse_lace()
  expect laps(tab) == "5 laps to come home"
  expect tab.texts(css("#gearing")) == ["30 teeth on 156 make 26 petals"]
  at_rest = tab.attribute(css(".wheel"), "transform")

  tab.click("Roll")
  for lap in 1..=5 {
    expect becomes_true(5s, () => laps(tab) == "Lap {lap} of 5")
    expect tab.count(css(".pass path")) == lap - 1
  }

  expect tab.attribute(css(".wheel"), "transform") != at_rest
  wait(1m)
  expect laps(tab) == "Home after 5 laps"
  expect tab.count(css(".pass path")) == 5 and tab.count(css(".wet path, .preview")) == 0
  expect tab.attribute(css(".wheel"), "transform") == at_rest
  expect lap_drawn(tab, 5).last() == lap_drawn(tab, 1).first()
}

test "the ink on the page is the curve that these gears should make" {
  tab = open_on_sparse_lace()
  (side, hub_radius, spin) =
    each(("Inside", 252.0, -126.0 / 30.0), ("Outside", 372.0, 186.0 / 30.0))
  tab.click(side)
  tab.type("Pen hole", "50")
  tab.type("Shift", "2")
  roll_to_the_end(tab)

  // The ring starts within a step of its top, and the pen starts out pointing at the ring.
  start = lap_drawn(tab, 1)[0].angle()
  expect start.is_near(-tau / 4.0 + tau * 2.0 / 156.0, tau / 600.0)
  arm = if side == "Inside" { 30.0 } else { -30.0 }
  for lap in 0..5 {
    for step, point in lap_drawn(tab, lap + 1) {
      angle = tau * F64(lap * 312 + step) / 312.0
      expected =
        Vector.at_angle(start + angle) * hub_radius + Vector.at_angle(start + angle * spin) * arm
      expect point.distance_to(expected) < 1.5
    }
  }
}

test "a pause holds the wheel, with the line ending under its pen" {
  tab = open_on_sparse_lace()
  tab.click("Roll")
  wait(3s)
  tab.click("Pause")
  held = tab.attribute(css(".wheel"), "transform") else ""
  wait(1m)
  expect tab.attribute(css(".wheel"), "transform") == held

  wet = read_points(tab, ".wet path")
  expect wet[wet.size - 1].distance_to(drawn_wheel(tab).pen) < 0.05
  expect wet.first() == lap_drawn(tab, tab.count(css(".pass path"))).last()

  tab.click("Resume")
  wait(1m)
  expect laps(tab) == "Home after 5 laps"
}

// A lap is 312 steps. In four seconds, Slow takes about 320 of them and Brisk about 1,300.
test "the speeds differ" {
  tab = open_on_sparse_lace()
  (speed, after_four_seconds) =
    each(("Slow", "Lap 2 of 5"), ("Brisk", "Lap 5 of 5"), ("Fast", "Home after 5 laps"))
  tab.click(speed)
  tab.click("Roll")
  wait(4s)
  expect laps(tab) == after_four_seconds
}

test "changing the wheel or the ring in mid-pass leaves that pass whole" {
  tab = open_on_sparse_lace()
  tab.click("Roll")
  wait(1s)
  tab.click(each("Dense lace", "Outside", "Star"))
  expect tab.count(css(".pass path")) == 5 and tab.count(css(".wet path")) == 0
  expect laps(tab).ends_with("to come home")
}

test "rolling the same pass again replays it, and adds nothing" {
  tab = open_on_sparse_lace()
  roll_to_the_end(tab)
  tab.click("Replay")
  expect laps(tab) == "Lap 1 of 5"
  tab.click("Finish now")
  expect tab.count(css(".pass")) == 1
}

test "a full sheet says so" {
  set_time_limit(120s)
  tab = open_on_sparse_lace()
  tab.type("Teeth", "26")
  for hole in 20..36 {
    tab.type("Pen hole", "{hole}")
    roll_to_the_end(tab)
  }

  expect tab.is_enabled("Replay") and laps(tab) == "Home after 1 lap"
  tab.click("Rose ink")
  expect tab.is_disabled("Roll") and laps(tab) == "A sheet holds 16 passes"
  tab.type("Pen hole", "80")
  tab.press("r")
  expect tab.count(css(".pass")) == 16
  expect tab.is_disabled("Roll") and laps(tab) == "A sheet holds 16 passes"
}
