import test_tabs { open_tab }
import ./card { Card, Orientation, PageSize }
import ./cutter
import ./outline
import ./page_helpers { laps, roll_wheel, saved_sheet }
import ./print_helpers { download_svg, expect_ink, ink_of }
import ./saved { SavedSheet }
import ./vector { Bounds }

test "Frame and Oval are 800 long, in the proportions of the page within its margins" {
  (card, width, height) = each(
    (Card { orientation: :sideways }, 572.0, 800.0),
    (Card { size: :a4 }, 548.0, 800.0),
    (Card { size: :a6, orientation: :sideways, margin: 25 }, 800.0, 448.0),
  )
  (shape, share_of_oblong) = each((Shape.frame, 1.0), (Shape.oval, pi / 4.0))
  sketch = shape.sketch(format: card.format())
  expect Bounds.of(sketch).size() == Vector { x: width, y: height }
  expect (outline.area(sketch) / (width * height)).is_near(share_of_oblong, 0.005)
}

test "they make a ring for any page, at the least and the most margin and Smoothing" {
  card = Card { size: each(PageSize.all), orientation: each(Orientation.all), margin: each(5, 25) }
  ring = cutter.cut(each(Shape.frame, Shape.oval).sketch(format: card.format()), each(14, 60))
  expect ring.takes(:inside, 10) and ring.takes(:outside, 64)
}

test "their lace comes within 2 mm of all four margins, and stays as it is when the page is turned"
    with test_tabs {
  (shape, page, orientation, turned, right, bottom) = each(
    ("Frame", "A4", "Upright", "Sideways", 200.0, 287.0),
    ("Oval", "A4", "Upright", "Sideways", 200.0, 287.0),
    ("Frame", "5 × 7 in", "Sideways", "Upright", 167.8, 117.0),
  )
  tab = open_tab("/")
  for button in [page, orientation, shape] { tab.click(button) }
  roll_wheel(tab, 23, hole: 100)
  expect laps(tab) == "Home after 23 laps"
  [ink] = ink_of(download_svg(tab)) else panic("one pass")
  expect_ink(ink, (10.0, right), (10.0, bottom), within: 2.0)

  before = saved_sheet(tab)
  tab.click(turned)
  after = saved_sheet(tab)
  expect after != before and SavedSheet { ..after, card: before.card } == before
}
