// Drawing a loop while the table shows a page.
import test_tabs { BrowserTab, css, open_tab }
import ./helpers { ellipse, polygon }
import ./page_helpers {
  draw, draw_on_screen, inked, open_on_circle, open_on_dense_circle, ring_teeth,
}
import ./saved { SavedSheet }
import ./vector { Bounds, Vector }

with test_tabs

const square =
  polygon([(15, 15), (85, 15), (85, 85), (15, 85), (15, 15)]).map(corner => corner / 100.0)

fn stored_sheet(tab: BrowserTab) -> SavedSheet {
  saved.read(tab.stored(:unsent, "sheet") else "") else panic("a sheet is stored")
}

fn expect_ring(tab: BrowserTab, teeth: Int, largest_wheel: Int) {
  expect ring_teeth(tab) == "{teeth} teeth" and tab.value("Smoothing") == "28"
  expect tab.has_text(css(".limit"), "Up to {largest_wheel} teeth fit inside.")
}

fn choose_a6(tab: BrowserTab, margin: Int) {
  tab.click("A6")
  tab.type("Margin", "{margin}")
}

test "on a first visit, a square makes the same ring on A6 as on Free" {
  set_time_limit(120s)
  on_free = open_tab("/", browser: "another")
  draw_on_screen(on_free, square)
  expect_ring(on_free, 240, 32)

  tab = open_tab("/")
  choose_a6(tab, each(10, 25))
  tab.click(each("Upright", "Sideways"))
  draw_on_screen(tab, square)
  expect_ring(tab, 240, 32)
  expect stored_sheet(tab).rings == stored_sheet(on_free).rings and inked(tab) == []
}

test "a square that's drawn again and again on a bare page makes the same ring each time" {
  set_time_limit(120s)
  tab = open_on_circle()
  choose_a6(tab, 25)
  for _ in 0..4 {
    draw_on_screen(tab, square)
    expect_ring(tab, 216, 31)
  }
}

test "over someone's own lace, a ring lies where it was drawn on the page" {
  set_time_limit(120s)
  tab = open_on_dense_circle()
  choose_a6(tab, 25)
  first_lap = tab.attribute(css(".pass path:first-of-type"), "d")
  draw(tab, ellipse(192.0, 192.0, count: 40))
  expect ring_teeth(tab) == "96 teeth"
  ring = stored_sheet(tab).restored()?.shape.ring else panic("it reads")
  expect ring.points().all(point => point.length().is_near(192.0, 3.0))
  expect inked(tab) == ["#ffd166 1.4 31"]
  expect tab.attribute(css(".pass path:first-of-type"), "d") == first_lap
}
