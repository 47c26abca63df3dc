import test_tabs { BrowserTab, css, open_tab }
import ./helpers { ellipse }
import ./page_helpers {
  draw, open_on_circle, open_on_dense_circle, rect_at, ring_teeth, roll_wheel, shown_paper,
}
import ./vector { Vector }

with test_tabs

fn expect_page(tab: BrowserTab, width: F64, height: F64, margin: F64) {
  edge = rect_at(tab, ".page-edge")
  expect edge.size().distance_to(Vector { x: width, y: height }) < 2.0
  expect (rect_at(tab, ".page-margin").low - edge.low).distance_to(Vector { x: margin, y: margin })
    < 0.2
  expect edge.reach() < -shown_paper(tab).low.x
}

// The ink is 611 units across, so on A4 a millimetre is 3.22 units.
test "the table shows the whole page and its margin, and on Free it shows neither" {
  tab = open_on_dense_circle()
  expect tab.count(css(".guides")) == 0
  tab.click("A4")
  expect_page(tab, 676.0, 956.0, 32.2)
  tab.click("Sideways")
  tab.type("Margin", "25")
  expect_page(tab, 1136.0, 803.0, 95.6)
  tab.click("Free")
  expect tab.count(css(".guides")) == 0
  expect tab.attribute(css("svg.ink"), "viewBox") == "-500 -500 1000 1000"
}

// The ring is 624 units across.
test "with no visible ink the page is fitted round the ring, whatever is previewed" {
  tab = open_on_circle()
  tab.click("A4")
  tab.click("Outside")
  expect_page(tab, 691.0, 977.0, 32.9)
  roll_wheel(tab, 32, hole: 88)
  expect_page(tab, 959.0, 1356.0, 45.6)
  tab.click("Hide pass 1")
  expect_page(tab, 691.0, 977.0, 32.9)
}

test "a pass that has only just begun counts in full" {
  tab = open_on_circle()
  tab.click("A4")
  tab.type("Teeth", "31")
  tab.click("Roll")
  expect tab.count(css(".pass path")) == 0
  expect_page(tab, 676.0, 956.0, 32.2)
}

test "a loop is drawn where the pointer goes, when the view has drawn back for a page" {
  tab = open_on_dense_circle()
  tab.click("A6")
  tab.type("Margin", "25")
  draw(tab, ellipse(240.0, 240.0, count: 40))
  expect ring_teeth(tab) == "120 teeth"
}

test "the example's tip doesn't cover its page" {
  tab = open_tab("/")
  tab.click("Finish now")
  tab.click("A6")
  expect not tab.bounding_box(css("#stage .tip")).overlaps(tab.bounding_box(css(".page-edge")))
}
