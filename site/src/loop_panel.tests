import test_tabs { BrowserTab, css, open_tab, wait }
import ./helpers { ellipse, letter_c }
import ./page_helpers { draw, keep_sheet, notices, open_sheet, ring_teeth, roll_to_the_end }

with test_tabs

const lowered = "Lowered Smoothing to 20 to keep the shape."
const too_thin = "Part of that loop was too thin to keep."

fn draw_c(tab: BrowserTab, thickness: F64) { draw(tab, letter_c(thickness, count: 40)) }

fn open_on_thin_c() -> BrowserTab {
  tab = open_tab("/")
  tab.click("Finish now")
  draw_c(tab, 90.0)
  tab
}

fn reading(tab: BrowserTab) -> Text {
  expect tab.texts(css("#smoothing")) == [tab.value("Smoothing")]
  "{ring_teeth(tab)} at {tab.value("Smoothing")}"
}

test "a thin C lowers Smoothing in one step, and the slider still gives what's asked for" {
  set_time_limit(120s)
  tab = open_tab("/")
  tab.click("Finish now")
  before = ring_teeth(tab)
  draw_c(tab, 90.0)
  expect reading(tab) == "252 teeth at 20" and tab.is_visible(lowered)
  tab.click("Undo")
  expect reading(tab) == "{before} at 28" and tab.is_disabled("Undo")
  tab.click("Redo")
  expect reading(tab) == "252 teeth at 20"
  tab.type("Smoothing", "28")
  wait(1s)
  expect reading(tab) == "192 teeth at 28"
  tab.reload()
  expect reading(tab) == "192 teeth at 28"
}

test "a borrowed shape starts from the setting before the lowering, even after a reload" {
  set_time_limit(120s)
  tab = open_on_thin_c()
  tab.reload()
  expect reading(tab) == "252 teeth at 20"
  tab.click("Circle")
  expect reading(tab) == "156 teeth at 28"
}

test "so does the next loop, however many have been lowered in a row" {
  set_time_limit(120s)
  tab = open_on_thin_c()
  draw_c(tab, 70.0)
  expect tab.value("Smoothing") == "16"
  draw(tab, ellipse(195.0, 195.0, count: 24))
  expect reading(tab) == "96 teeth at 28"
}

test "moving the slider ends the lowering, and undoing that brings it back" {
  set_time_limit(120s)
  tab = open_on_thin_c()
  tab.type("Smoothing", "22")
  tab.type("Smoothing", "20")
  is_undone = each(false, true)
  if is_undone { tab.click("Undo") }
  tab.click("Circle")
  expect tab.value("Smoothing") == if is_undone { "28" } else { "20" }
}

test "a thick C is cut without a word, and one that's too thin is cut as asked, with one" {
  set_time_limit(120s)
  tab = open_tab("/")
  tab.click("Finish now")
  draw_c(tab, 160.0)
  expect reading(tab) == "252 teeth at 28" and notices(tab) == []
  draw_c(tab, 30.0)
  expect reading(tab) == "84 teeth at 28"
  expect notices(tab) == [too_thin]
}

test "a kept sheet is still called kept once the slider has been moved and put back" {
  set_time_limit(120s)
  tab = open_on_thin_c()
  roll_to_the_end(tab)
  keep_sheet(tab)
  tab.type("Smoothing", "22")
  tab.type("Smoothing", "20")
  tab.click("Save")
  expect tab.is_visible("Kept")
}

test "opening a kept sheet brings back its lowered Smoothing, and the setting before it" {
  set_time_limit(120s)
  tab = open_on_thin_c()
  roll_to_the_end(tab)
  keep_sheet(tab)
  tab.click("Clear")
  tab.type("Smoothing", "40")
  tab.reload()
  open_sheet(tab, "sheet 1")
  expect reading(tab) == "252 teeth at 20"
  tab.click("Circle")
  expect reading(tab) == "156 teeth at 28"
}
