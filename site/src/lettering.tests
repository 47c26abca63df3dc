import test_tabs { css }
import ./card { Card }
import ./helpers { pattern_on, round_ring }
import ./page_helpers {
  inked, no_room_for_words, open_on_dense_circle, open_on_tea_card, roll_wheel, words_outcome,
}
import ./pattern { Setup }
import ./pens { Pen }
import ./ring { Ring }
import ./sheet { Loop, Sheet }
import ./shapes { Shape }
import ./vector { Vector }

fn size_within(rings: [Ring], box: Vector) -> Int? {
  var sheet = Sheet(Loop.cut(Shape.circle.sketch(), 28) catch _ { panic("a circle makes a ring") })
  for ring in rings {
    sheet.add(pattern_on(ring, Setup { side: :inside, wheel: 31, hole: 88 }), Pen { ink: :gold })
  }

  ink = Footprint.of(sheet.passes) else panic("there's ink")
  format = Card { size: :a6 }.format() else panic("A6 is a page")
  Lettering.largest(Block { lines: [], box }, Placement.of(sheet, ink, format), ink)?.size
}

// On A6 the dense circle's hole has a radius of 27.0 mm, so a box's diagonal can be 136.3 points.
test "a box in a round hole grows until its corners are 3 mm from the ink" {
  (x, y, size) = each(
    (0.9, 1.2, some(48)),
    (4.0, 3.0, some(27)),
    (1.0, 6.0, some(22)),
    (16.0, 1.2, some(8)),
    (17.1, 1.2, none),
  )
  expect size_within([round_ring(156)], Vector { x, y }) == size
}

// The two rings are far above and below the middle, so only the margins are in the way. There are
// 85 mm between those, which is 240.9 points.
test "a box that no ink stops is stopped by the margins" {
  rings = [-600.0, 600.0].map(y => {
    Ring.through(round_ring(48).points().map(point => point + Vector { y })) else panic("a ring")
  })

  expect size_within(rings, Vector { x: 10.0, y: 1.2 }) == 24
}

test "the size follows the words, the page and the margin" with test_tabs {
  tab = open_on_dense_circle()
  tab.click("A4")
  expect words_outcome(tab) == ""
  tab.type("Words", "Hi")
  expect words_outcome(tab) == "Set at 48 points." and tab.texts(css(".words text")) == ["Hi"]
  expect tab.attribute(css(".words"), "fill") == "#eef1fa"
  tab.click("A6")

  // In Times, the longer line is 5.6 times as wide as its size.
  tab.type("Words", "Tea & <cake>\nFrom all of us")
  expect words_outcome(tab) == "Set at 22 points." and inked(tab).size == 1
  expect tab.texts(css(".words text")) == ["Tea & <cake>", "From all of us"]
  expect tab.attribute(css(".words"), "font-size") == "22"
  tab.type("Margin", "25")
  expect words_outcome(tab) == "Set at 13 points."
  tab.click("Undo")
  expect words_outcome(tab) == "Set at 22 points."
}

test "on the table, each line is centered, and the block is on the page's middle" with test_tabs {
  tab = open_on_tea_card()
  tab.click("Heart")
  tab.click("Outside")
  roll_wheel(tab, 12, hole: 150)
  tab.click("Hide pass 1")
  page = tab.bounding_box(css(".page-edge"))
  [first, second] = tab.bounding_boxes(css(".words text")) else panic("two lines")
  for line in [first, second] {
    expect (line.x + line.width / 2.0).is_near(page.x + page.width / 2.0, 1.0)
  }

  expect ((first.y + second.y + second.height) / 2.0).is_near(page.y + page.height / 2.0, 1.5)
}

test "words that can't be shown stay typed, and the page says why" with test_tabs {
  tab = open_on_dense_circle()
  tab.click("A4")
  tab.type("Words", "Hi")
  roll_wheel(tab, 61, hole: 150)
  expect words_outcome(tab) == no_room_for_words and tab.count(css(".words")) == 0
  for (button, outcome, shown) in [
    ("Hide pass 2", "Set at 48 points.", 1),
    ("Free", "Choose a page to show the words.", 0),
    ("A4", "Set at 48 points.", 1),
    ("Hide pass 1", "The words will show once there's ink.", 0),
  ] {
    tab.click(button)
    expect words_outcome(tab) == outcome and tab.count(css(".words")) == shown
    expect tab.value("Words") == "Hi"
  }
}
