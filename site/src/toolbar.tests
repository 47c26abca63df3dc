import test_tabs { css, open_tab, wait }
import ./page_helpers {
  blue_pass, gold_pass, inked, laps, open_on_circle, open_with_two_passes, ring_teeth,
}

with test_tabs

test "there's nothing to undo at first" {
  tab = open_tab("/")
  expect tab.is_disabled("Undo") and tab.is_disabled("Redo")
}

test "Clear wipes the ink and leaves the ring, and can be undone and redone" {
  tab = open_with_two_passes()
  tab.click("Clear")
  expect inked(tab) == [] and ring_teeth(tab) == "156 teeth"
  tab.click("Undo")
  expect inked(tab) == [gold_pass, blue_pass]
  tab.press("control+z")
  expect inked(tab) == [gold_pass]
  tab.press("control+shift+z")
  tab.click("Redo")
  expect inked(tab) == [] and tab.is_disabled("Redo")
}

test "Undo takes back the pass that's being drawn, and Redo brings it back whole" {
  tab = open_on_circle()
  tab.type("Teeth", "30")
  tab.click("Gold ink")
  tab.press("r")
  wait(500ms)
  expect laps(tab) == "Lap 1 of 5"
  tab.click("Undo")
  expect tab.count(css(".pass, .wet path")) == 0
  tab.click("Redo")
  expect inked(tab) == [gold_pass]
}

test "a drag of the Smoothing slider is one step, and a change that changes nothing is none" {
  tab = open_on_circle()
  tab.click("Heart")
  tab.click("Heart")
  for smoothing in ["30", "40", "50"] { tab.type("Smoothing", smoothing) }
  tab.click("Undo")
  expect tab.value("Smoothing") == "28" and not tab.is_visible("Every wheel fits inside.")
  tab.click("Undo")
  expect tab.is_visible("Every wheel fits inside.")
}

test "R pauses and F finishes" {
  tab = open_on_circle()
  tab.type("Teeth", "30")
  tab.press("r")
  tab.press("r")
  expect tab.is_visible("Resume")
  tab.press("f")
  expect laps(tab) == "Home after 5 laps"
}
