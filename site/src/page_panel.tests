import test_tabs { css, open_tab, wait }
import ./page_helpers {
  blue_pass, chosen_page, gold_pass, inked, laps, open_on_circle, open_with_two_passes,
}

with test_tabs

test "a sheet is Free at first, and only a page can be turned or given a margin" {
  tab = open_tab("/")
  expect chosen_page(tab) == "Free 10 mm"
  expect tab.is_disabled("Sideways") and tab.is_disabled("Margin")
  tab.click("A4")
  expect chosen_page(tab) == "Upright A4 10 mm"
  expect tab.attribute("Margin", "min") == "5" and tab.attribute("Margin", "max") == "25"
}

test "the page outlasts a reload, Clear, a new loop and Free, and reaches other tabs" {
  tab = open_with_two_passes()
  other = open_tab("/")
  tab.click("5 × 7 in")
  tab.click("Sideways")
  tab.type("Margin", "17")
  wait(100ms)
  expect chosen_page(other) == "Sideways 5 × 7 in 17 mm"
  tab.reload()
  expect inked(tab) == [gold_pass, blue_pass]
  for button in ["Clear", "Star", "Free", "5 × 7 in"] { tab.click(button) }
  wait(1s)
  expect chosen_page(tab) == "Sideways 5 × 7 in 17 mm" and inked(tab) == []
}

test "a run of Margin moves is one step, which any other change ends" {
  tab = open_on_circle()
  tab.click("A6")
  tab.click("A6")
  for margin in ["15", "20"] { tab.type("Margin", margin) }
  tab.type("Smoothing", "40")
  for margin in ["25", "5"] { tab.type("Margin", margin) }
  for (page, smoothing) in [
    ("Upright A6 20 mm", "40"), ("Upright A6 20 mm", "28"), ("Upright A6 10 mm", "28"),
    ("Free 10 mm", "28"),
  ] {
    tab.click("Undo")
    expect chosen_page(tab) == page and tab.value("Smoothing") == smoothing
  }

  for _ in 0..4 { tab.click("Redo") }
  expect chosen_page(tab) == "Upright A6 5 mm"
}

test "a pass rolls on while the page is changed" {
  tab = open_with_two_passes()
  tab.click("Replay")
  tab.click("A4")
  tab.type("Margin", "20")
  expect laps(tab) == "Lap 1 of 8" and tab.is_visible("Pause")
}

test "the example on a page still makes way for a first loop" {
  tab = open_tab("/")
  tab.click("A4")
  tab.click("Circle")
  expect tab.count(css(".pass")) == 0 and chosen_page(tab) == "Upright A4 10 mm"
}
