// Drawing a loop while the table shows a page.
import random
import test_tabs { BrowserTab, css, open_tab }
import ./card { Card, Orientation, PageSize }
import ./example
import ./helpers { ellipse, polygon }
import ./page_helpers {
  begin_stroke_on_screen, draw, draw_on_screen, inked, notices, open_on_circle,
  open_on_dense_circle, ring_teeth, roll_wheel, saved_sheet,
}
import ./saved { SavedSheet }
import ./vector { Bounds, Vector }

with test_tabs

const square =
  polygon([(15, 15), (85, 15), (85, 85), (15, 85), (15, 15)]).map(corner => corner / 100.0)

fn expect_ring(tab: BrowserTab, teeth: Int, largest_wheel: Int) {
  expect ring_teeth(tab) == "{teeth} teeth" and tab.value("Smoothing") == "28"
  expect tab.has_text(css(".limit"), "Up to {largest_wheel} teeth fit inside.")
}

fn choose_a6(tab: BrowserTab, margin: Int) {
  tab.click("A6")
  tab.type("Margin", "{margin}")
}

test "on a first visit, a square makes the same ring on A6 as on Free" {
  set_time_limit(120s)
  on_free = open_tab("/", browser: "another")
  draw_on_screen(on_free, square)
  expect_ring(on_free, 240, 32)

  tab = open_tab("/")
  choose_a6(tab, each(10, 25))
  tab.click(each("Upright", "Sideways"))
  draw_on_screen(tab, square)
  expect_ring(tab, 240, 32)
  expect saved_sheet(tab).rings == saved_sheet(on_free).rings and inked(tab) == []
}

test "a square that's drawn again and again on a bare page makes the same ring each time" {
  set_time_limit(120s)
  tab = open_on_circle()
  choose_a6(tab, 25)
  for _ in 0..4 {
    draw_on_screen(tab, square)
    expect_ring(tab, 216, 31)
  }
}

test "over someone's own lace, a ring lies where it was drawn on the page" {
  set_time_limit(120s)
  tab = open_on_dense_circle()
  choose_a6(tab, 25)
  first_lap = tab.attribute(css(".pass path:first-of-type"), "d")
  draw(tab, ellipse(192.0, 192.0, count: 40))
  expect ring_teeth(tab) == "96 teeth"
  ring = saved_sheet(tab).restored()?.loop.ring else panic("it reads")
  expect ring.points().all(point => point.length().is_near(192.0, 3.0))
  expect inked(tab) == ["#ffd166 1.4 31"]
  expect tab.attribute(css(".pass path:first-of-type"), "d") == first_lap
}

// Each of these shows no lace of someone's own. The last two make the view draw back on Free too.
type Scene = example | bare | large_wheel | hidden_lace

fn open_on(scene: Scene, browser: Str) -> BrowserTab {
  tab = open_tab("/", browser: browser)
  tab.set_frame_rate(4)
  if scene == :example { return tab }
  tab.click("Circle")
  if scene == :bare { return tab }
  tab.click("Outside")
  tab.type("Teeth", "64")
  if scene == :large_wheel { return tab }
  roll_wheel(tab, 52, hole: 150)
  tab.click("Hide pass 1")
  tab.click("Inside")
  tab
}

// Draws a stroke, and gives the loop that's then on the table and what the page says of it.
fn outcome(tab: BrowserTab, shares: [Vector]) -> (SavedSheet, List<Text>) {
  begin_stroke_on_screen(tab, shares)
  stage = tab.bounding_box(css("#stage"))
  start = tab.bounding_box(css(".stroke circle"))
  shown = Vector {
    x: start.x + start.width / 2.0 - stage.x,
    y: start.y + start.height / 2.0 - stage.y,
  }

  expect shown.distance_to(shares[0] * stage.width) < 1.0
  tab.pointer_up()
  (SavedSheet { ..saved_sheet(tab), card: Card {} }, notices(tab))
}

test "with no lace of someone's own showing, no page changes what a stroke gives" {
  set_time_limit(180s)
  scene = each(Scene.all)
  var rng = random.new(2 * Int(scene) + each(0, 1))
  (on_free, on_page) = (open_on(scene, "one"), open_on(scene, "another"))
  on_page.click(PageSize.all[1 + rng.below(4)].label)
  on_page.click(Orientation.all[rng.below(2)].label)
  on_page.type("Margin", "{5 + rng.below(21)}")

  // The last is about as small as a loop can be, and some of its points are too close to count.
  for radius in [0.3, 0.1 + 0.2 * rng.float(), 0.025] {
    middle = Vector { x: 0.4 + 0.2 * rng.float(), y: 0.4 + 0.2 * rng.float() }
    var shares = List<Vector>()
    for direction in ellipse(1.0, 1.0, count: 10) {
      point = middle + direction * radius * (0.8 + 0.4 * rng.float())
      shares.append([point, point + direction * 0.002])
    }

    expect outcome(on_page, shares) == outcome(on_free, shares)
  }
}

test "the example's paused wheel is still held where it shows on a page" {
  set_time_limit(120s)
  tab = open_tab("/")
  tab.click("Pause")
  choose_a6(tab, 25)
  pattern = example.sheet().passes[3].pattern
  draw(tab, [0, 40, 80].map(steps => pattern.pose(steps).hub))
  expect tab.attribute(css("progress"), "value") == "80" and ring_teeth(tab) == "168 teeth"
}
