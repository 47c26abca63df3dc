// Whatever is pressed, and in whatever order, the parts of the page tell one story. These tests go
// by what's on the screen alone.
import random
import test_tabs { BrowserTab, css, role, wait }
import ./helpers { counts_in }
import ./page_helpers {
  drawn_rim, drawn_wheel, laps, open_with_two_passes, read_count, read_points, ring_teeth,
  slider_end,
}

with test_tabs

type Step =
  | go
  | finish
  | watch
  | small_wheel
  | large_wheel
  | sparse_wheel
  | other_side
  | pen_hole
  | ink
  | bean
  | smoothing
  | paper
  | hide
  | delete
  | clear
  | undo
  | redo
  | reload

fn click_if_offered(tab: BrowserTab, target: Str) {
  if tab.count(target) == 1 and tab.is_enabled(target) { tab.click(target) }
}

fn take_step(tab: BrowserTab, step: Step) {
  match step {
    :go => tab.press("r")
    :finish => tab.press("f")
    :watch => wait(2s)
    :small_wheel => tab.type("Teeth", "9")
    :large_wheel => tab.type("Teeth", "{slider_end(tab, "Teeth")}")
    :sparse_wheel => tab.click("Sparse lace")
    :other_side => tab.click(
      if tab.attribute("Inside", "aria-pressed") == "true" { "Outside" } else { "Inside" }
    )
    :pen_hole => tab.type("Pen hole", "140")
    :ink => tab.click(role(:button, "Lime ink"))
    :bean => tab.click(role(:button, "Bean"))
    :smoothing => tab.type("Smoothing", "50")
    :paper => tab.click("Cream")
    :hide => click_if_offered(tab, "Hide pass 2")
    :delete => click_if_offered(tab, "Delete pass 1")
    :clear => click_if_offered(tab, "Clear")
    :undo => tab.press("control+z")
    :redo => tab.press("control+shift+z")
    :reload => tab.reload()
  }
}

data Gears { wheel: Int, ring: Int }

// A pass's row, and the line below the counter, both name the wheel and then the ring.
fn Gears.named_in(text: Str) -> Gears {
  [wheel, ring, ..] = counts_in(text) else panic("two counts of teeth")
  Gears { wheel, ring }
}

fn Gears.laps(self) -> Int { @wheel / @wheel.gcd(@ring) }

// The wheel is the one that the page names, and just touches the ring that's drawn.
fn expect_wheel(tab: BrowserTab, gears: Gears) {
  expect ring_teeth(tab) == "{gears.ring} teeth" and tab.value("Teeth") == "{gears.wheel}"
  expect read_points(tab, ".wheel-body").size == 2 * gears.wheel + 1
  (hub, rim) = (drawn_wheel(tab).hub, drawn_rim(tab))
  nearest = rim.map(point => point.distance_to(hub)).min() else 0.0
  expect rim.size == 2 * gears.ring and nearest.is_near(2.0 * F64(gears.wheel), 1.0)
}

// A finished pass has all of its laps, and ends where it began.
fn expect_whole(tab: BrowserTab, pass: Str, gears: Gears) {
  expect tab.count(css("{pass} path")) == gears.laps()
  first = read_points(tab, "{pass} path:first-of-type")
  last = read_points(tab, "{pass} path:last-of-type")
  expect last.size == 2 * gears.ring + 1 and last.last() == first.first()
}

// A pass that's being drawn has a point for each step so far, and its wet lap ends under the pen.
fn expect_under_way(tab: BrowserTab, pass: Str, gears: Gears) {
  dry = tab.count(css("{pass} path"))
  wet = read_points(tab, ".wet path")
  expect dry < gears.laps() and laps(tab) == "Lap {dry + 1} of {gears.laps()}"
  expect read_count(tab, "progress", "value") == dry * 2 * gears.ring + wet.size - 1
  expect wet[wet.size - 1].distance_to(drawn_wheel(tab).pen) < 0.05
}

fn expect_one_story(tab: BrowserTab) {
  on_show = Gears.named_in(tab.texts(css("#gearing"))[0])
  expect_wheel(tab, on_show)
  expect read_count(tab, "progress", "max") == on_show.laps() * 2 * on_show.ring

  rows = tab.texts(css(".pass-row:not(.faded) small")).reversed()
  is_rolling = laps(tab).starts_with("Lap ")
  expect tab.count(css(".pass")) == rows.size
  expect tab.count(css(".wet path")) == if is_rolling and rows.size > 0 { 1 } else { 0 }
  for index, row in rows {
    pass = ".pass:nth-of-type({index + 1})"
    if is_rolling and index == rows.size - 1 {
      expect Gears.named_in(row) == on_show
      expect_under_way(tab, pass, on_show)
    } else {
      expect_whole(tab, pass, Gears.named_in(row))
    }
  }
}

fn expect_one_story_through(steps: [Step]) {
  tab = open_with_two_passes()
  tab.set_frame_rate(4)
  tab.click("Replay")
  wait(3s)
  for step in steps {
    take_step(tab, step)
    expect_one_story(tab)
  }
}

test "the wheel, the counter and the ink agree after any one thing is done in mid-pass" {
  set_time_limit(180s)
  expect_one_story_through([each(Step.all), :watch, :go, :watch])
}

test "they agree through long sessions of things done at random" {
  set_time_limit(180s)
  var rng = random.new(each(1, 2, 3, 4, 5, 6))
  expect_one_story_through(List.filled_by(30, _ => {
    if rng.below(4) == 0 { Step.go } else { Step.all[rng.below(Step.all.size)] }
  }))
}
