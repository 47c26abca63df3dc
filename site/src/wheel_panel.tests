import test_tabs { css, open_tab }

with test_tabs

// The circle has 156 teeth, which is 12 times 13, and a fifth of that is 31.2.
test "the suggestions give their teeth and laps, and the preview follows the one that's picked" {
  tab = open_tab("/")
  tab.click("Circle")
  expect tab.texts(css(".suggestion small"))
    == ["32 teeth 8 laps", "33 teeth 11 laps", "31 teeth 31 laps"]
  (label, teeth, laps) =
    each(("Sparse lace", "32", 8), ("Medium lace", "33", 11), ("Dense lace", "31", 31))
  tab.click(label)
  expect tab.value("Teeth") == teeth
  expect tab.attribute(css(".suggestion[aria-pressed=true]"), "aria-label") == label
  expect tab.count(css(".preview path")) == laps
}

test "a wheel that's too large for a new ring, or for its other side, is put away" {
  tab = open_tab("/")
  tab.click("Circle")
  expect tab.texts(css(".limit")) == ["Every wheel fits inside."]
  expect tab.count(css(".tightest")) == 0
  tab.type("Teeth", "64")

  tab.click("Bean")
  largest = tab.attribute("Teeth", "max") else ""
  expect 20 < (largest.to_int() else 0) < 50
  expect tab.value("Teeth") == largest
  expect tab.texts(css(".limit"))
    == ["Up to {largest} teeth fit inside. The dashed circle marks the tightest spot."]
  expect tab.count(css(".tightest")) == 1

  tab.click("Outside")
  expect tab.value("Teeth") == "64"
}

test "more smoothing makes room for larger wheels" {
  tab = open_tab("/")
  tab.click("Heart")
  tab.type("Smoothing", "14")
  expect (tab.attribute("Teeth", "max")?.to_int() else 0) is 12..=22
  tab.type("Smoothing", "50")
  expect (tab.attribute("Teeth", "max")?.to_int() else 0) is 46..=64
}

test "the shift stops short of the next petal" {
  tab = open_tab("/")
  tab.click("Circle")
  tab.click("Sparse lace")
  expect tab.attribute("Shift", "max") == "3"
  tab.type("Shift", "3")
  expect tab.value("Shift") == "3"
  tab.click("Dense lace")
  expect tab.value("Shift") == "0" and tab.is_disabled("Shift")
}

test "a pen hole beyond the rim gets an arm" {
  tab = open_tab("/")
  tab.type("Teeth", "30")
  tab.type("Pen hole", "80")
  expect tab.attribute(css(".pen"), "cx") == "48" and tab.count(css(".arm")) == 0
  tab.type("Pen hole", "150")
  expect tab.attribute(css(".pen"), "cx") == "90" and tab.count(css(".arm")) == 1
}
