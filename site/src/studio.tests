import test_tabs { css, open_blank_tab, open_tab, role, wait }
import ./helpers { polygon }
import ./page_helpers {
  blue_pass, chosen_page, draw, gold_pass, inked, laps, notices, open_on_circle,
  open_with_two_passes, ring_teeth, roll_wheel, saved_sheet,
}

with test_tabs

test "a first visit shows the example, with its last pass being drawn" {
  tab = open_tab("/")
  expect tab.count(css(".pass")) == 4
  expect laps(tab) == "Lap 1 of 17"
  expect tab.attribute("Medium lace", "aria-pressed") == "true"
}

test "nothing moves by itself for someone who has asked for less motion" {
  tab = open_blank_tab()
  tab.set_reduced_motion(true)
  tab.visit("/")
  expect tab.is_visible("Replay") and tab.count(css(".pass:nth-of-type(4) path")) == 17
}

test "a new loop clears the example away, but never someone's own ink" {
  expect inked(open_on_circle()) == []
  tab = open_with_two_passes()
  tab.click("Star")
  expect inked(tab) == [gold_pass, blue_pass]
}

test "the example's lace stays once one of its passes has been changed" {
  tab = open_tab("/")
  tab.type("Ink of pass 1", "Lime")
  tab.click("Circle")
  expect tab.count(css(".pass")) == 4
}

test "the sheet is still there after a reload, with the last wheel and pen set out" {
  tab = open_with_two_passes()
  last_lap = tab.attribute(css(".pass:nth-of-type(2) path:last-of-type"), "d")
  tab.reload()
  expect inked(tab) == [gold_pass, blue_pass] and ring_teeth(tab) == "156 teeth"
  expect tab.attribute(css(".pass:nth-of-type(2) path:last-of-type"), "d") == last_lap
  expect tab.is_visible("Replay") and tab.value("Teeth") == "32"
}

test "a reload in mid-pass keeps the whole pass, and one after Undo doesn't" {
  tab = open_on_circle()
  tab.type("Teeth", "30")
  tab.click("Roll")
  is_undone = each(false, true)
  if is_undone { tab.click("Undo") }
  tab.reload()
  expect inked(tab) == if is_undone { [] } else { [gold_pass] }
}

// A test can't kill the browser, so this asks for the one area that outlasts that.
test "the sheet is kept where a crash can't take it" {
  tab = open_with_two_passes()
  expect saved_sheet(tab).passes.size == 2
}

const first_sheet: [u8] = embed "golden/first_sheet.json"

test "a sheet that an earlier version saved is shown, until there's a newer one" {
  tab = open_blank_tab()
  tab.store(:local, "sheet", first_sheet.utf8_lossy())
  tab.visit("/")
  expect ring_teeth(tab) == "48 teeth" and tab.count(css(".pass path")) == 17
  tab.click("Circle")
  tab.reload()
  expect ring_teeth(tab) == "156 teeth" and tab.count(css(".pass path")) == 17
}

test "a damaged save from an earlier version is reported, and left where it is" {
  tab = open_blank_tab()
  tab.store(:local, "sheet", `{"paper":"cream"}`)
  tab.visit("/")
  expect tab.is_visible("Your last sheet couldn't be read, so here is the example.")
  tab.click("Star")
  expect tab.stored(:local, "sheet") == `{"paper":"cream"}`
}

test "Undo goes back 200 steps" {
  set_time_limit(120s)
  tab = open_on_circle()
  for step in 0..200 {
    tab.click(if step % 2 == 0 { "Cream" } else { "Midnight" })
  }

  for _ in 0..200 { tab.click("Undo") }
  expect tab.is_disabled("Undo") and ring_teeth(tab) == "156 teeth"
}

test "Undo and Redo each end a run, and a new run drops what could be redone" {
  tab = open_on_circle()
  tab.click("A6")
  for margin in ["15", "20"] { tab.type("Margin", margin) }
  tab.click("Undo")
  expect tab.value("Margin") == "10"
  tab.click("Redo")
  expect tab.value("Margin") == "20"
  tab.type("Margin", "25")
  tab.click("Undo")
  expect tab.value("Margin") == "20"
  tab.type("Margin", "22")
  expect tab.is_disabled("Redo")
  tab.click("Undo")
  expect tab.value("Margin") == "20"
}

test "the page and the words leave a pass paused, but undoing one of them completes it" {
  tab = open_on_circle()
  tab.type("Teeth", "30")
  for button in ["Roll", "Pause"] { tab.click(button) }
  tab.type("Words", "Hi")
  tab.click("A6")
  expect tab.is_visible("Resume") and laps(tab) == "Lap 1 of 5"
  tab.click("Undo")
  expect chosen_page(tab) == "Free 10 mm" and tab.value("Words") == "Hi"
  expect inked(tab) == [gold_pass] and tab.is_visible("Replay")
}

test "a refused stroke leaves what can be redone" {
  tab = open_on_circle()
  roll_wheel(tab, 30)
  tab.click("Undo")
  draw(tab, polygon([(-300, 0), (300, 0)]))
  expect notices(tab) == ["That's a line, not a loop. Bring it back toward where it began."]
  expect inked(tab) == [] and tab.is_enabled("Redo")
  tab.click("Redo")
  expect inked(tab) == [gold_pass]
}

test "two tabs work on one sheet, and neither can undo the other's work" {
  first = open_with_two_passes()
  second = open_tab("/")
  first.click("Replay")
  second.click("Delete pass 2")
  wait(100ms)
  expect inked(first) == [gold_pass]
  expect first.is_disabled("Undo") and first.count(css(".wet path")) == 0
  first.click("Roll")
  wait(100ms)
  expect inked(second) == [gold_pass, blue_pass]
}

test "a damaged save gives way to the example, and is set aside" {
  tab = open_on_circle()
  tab.store(:unsent, "sheet", `{"paper":"cream"}`)
  tab.reload()
  expect tab.is_visible("Your last sheet couldn't be read, so here is the example.")
  expect tab.count(css(".pass")) == 4
  tab.click("Star")
  expect tab.stored(:unsent, "sheet.unread") == `{"paper":"cream"}`
}

test "drawing goes on when the browser's storage is full, with a warning that it isn't saved" {
  tab = open_on_circle()
  tab.set_storage_full(true)
  roll_wheel(tab, 30)
  expect inked(tab) == [gold_pass]
  expect tab.has_text(role(:alert), "Your changes couldn't be saved on this device.")

  tab.set_storage_full(false)
  tab.click("Star")
  tab.reload()
  expect inked(tab) == [gold_pass]
}
