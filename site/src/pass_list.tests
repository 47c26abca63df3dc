import test_tabs { css }
import ./page_helpers {
  blue_pass, gold_pass, inked, open_on_circle, open_with_two_passes, pass_rows, roll_to_the_end,
}

with test_tabs

test "passes are layered in their own pens, and listed from the top down" {
  tab = open_with_two_passes()
  expect inked(tab) == [gold_pass, blue_pass]
  expect pass_rows(tab) == ["32 outside 156 · 8 laps", "30 inside 156 · 5 laps"]
}

test "cream paper takes the deep shade of each ink" {
  tab = open_with_two_passes()
  tab.click("Cream")
  expect inked(tab) == ["#a87400 1.4 5", "#1c62cf 2.6 8"]
}

test "a pass can be hidden, shown, recolored and deleted" {
  tab = open_with_two_passes()
  tab.click("Hide pass 1")
  expect inked(tab) == [blue_pass]
  tab.click("Show pass 1")
  tab.type("Ink of pass 1", "Rose")
  expect inked(tab) == ["#ff7aa8 1.4 5", blue_pass]
  tab.click("Delete pass 1")
  expect inked(tab) == [blue_pass]
  tab.click("Delete pass 2")
  expect tab.has_text(css("main"), "None yet.")
}

test "a reload numbers the passes afresh from the bottom" {
  tab = open_with_two_passes()
  tab.click("Delete pass 1")
  expect tab.value("Ink of pass 2") == "sky"
  tab.reload()
  expect tab.value("Ink of pass 1") == "sky" and tab.count("Ink of pass 2") == 0
}

test "a pass can be moved to the top" {
  tab = open_with_two_passes()
  tab.press_in("Move pass 1", "space")
  tab.press("up")
  tab.press("space")
  expect inked(tab) == [blue_pass, gold_pass]
}

test "a pass can be moved to the middle, and to the bottom" {
  set_time_limit(120s)
  tab = open_with_two_passes()
  tab.click("Rose ink")
  roll_to_the_end(tab)
  rose_pass = "#ff7aa8 2.6 8"
  (places, expected) =
    each((1, [gold_pass, rose_pass, blue_pass]), (2, [rose_pass, gold_pass, blue_pass]))
  tab.press_in("Move pass 3", "space")
  for _ in 0..places { tab.press("down") }
  tab.press("space")
  expect inked(tab).join(", ") == expected.join(", ")
}

test "picking the next ink doesn't disturb the pass that's being drawn" {
  tab = open_on_circle()
  tab.click("Gold ink")
  tab.click("Roll")
  tab.click("Lime ink")
  expect tab.attribute(css(".wet g"), "stroke") == "#ffd166"
  expect tab.attribute(css(".pen"), "fill") == "#ffd166"
}

test "deleting the pass that's being drawn stops the wheel" {
  tab = open_on_circle()
  tab.click("Roll")
  tab.click("Delete pass 1")
  expect tab.count(css(".pass, .wet path")) == 0 and tab.is_visible("Roll")
}

test "typing R in a list of inks doesn't roll the wheel" {
  tab = open_with_two_passes()
  tab.press_in("Ink of pass 1", "r")
  expect tab.is_visible("Replay")
}
