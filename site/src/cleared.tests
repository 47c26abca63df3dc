import json
import random
import test_tabs { BrowserTab, becomes_true, css, open_tab, wait }
import ./helpers { PlainList, counts_in }
import ./page_helpers {
  blue_pass, chosen_page, close_dialog, gold_pass, inked, keep_sheet, notices, open_album,
  open_on_circle, open_on_tea_card, open_sheet, open_with_two_passes, pass_rows, read_attribute,
  roll_wheel, words_outcome,
}

with test_tabs

const only_undo = "This browser wouldn't store that sheet, so only Undo can bring it back."

fn roll_and_clear(tab: BrowserTab, wheels: [Int]) {
  for teeth in wheels {
    roll_wheel(tab, teeth)
    tab.click("Clear")
  }
}

// The first wheel of each sheet that the open album shows as cleared, from what's stored.
fn wheels_shown(tab: BrowserTab) -> List<Int> {
  var wheels = List<Int>()
  for number in 1..=tab.count(css(".cleared li")) {
    id = tab.attribute(css(".cleared li:nth-child({number})"), "data-id") else panic("an id")
    file = tab.stored_file("cleared/{id}") else panic("a listed sheet is stored")
    record = json.try_decode<Cleared>(file.text()) else panic("it reads")
    wheels.push(record.sheet.passes[0].setup.wheel)
  }

  wheels
}

fn cleared_wheels(tab: BrowserTab) -> List<Int> {
  open_album(tab)
  wheels = wheels_shown(tab)
  close_dialog(tab)
  wheels
}

test "a cleared sheet outlasts a reload, isn't called kept, and is listed once" {
  set_time_limit(120s)
  tab = open_with_two_passes()
  tab.click("Clear")
  tab.reload()
  open_album(tab)
  expect tab.texts(css(".cleared small")) == ["2 passes"] and tab.count(css(".kept li")) == 0
  expect becomes_true(20s, () => tab.count(css(".cleared img")) == 1)
  tab.click("Open cleared sheet 1")
  expect inked(tab) == [gold_pass, blue_pass] and tab.value("Teeth") == "32"
  wait(1s)
  tab.click("Save")
  expect tab.is_enabled("Keep in album")
  close_dialog(tab)
  tab.click("Clear")
  expect cleared_wheels(tab) == [30]
}

test "the example, a kept sheet and a bare one aren't listed" {
  set_time_limit(120s)
  tab = open_tab("/")
  tab.click("Clear")
  roll_wheel(tab, 20)
  keep_sheet(tab)
  tab.reload()
  tab.click("Clear")
  expect inked(tab) == []
  open_sheet(tab, "sheet 1")
  open_album(tab)
  expect tab.count(css(".cleared li")) == 0 and tab.count(css(".kept li")) == 1
}

test "the example isn't listed whatever its paper, page, words or Smoothing, until a pass changes" {
  set_time_limit(120s)
  tab = open_tab("/")
  for button in ["Cream", "A6"] { tab.click(button) }
  tab.type("Words", "Hi")
  tab.type("Smoothing", "40")
  tab.click("Clear")
  expect cleared_wheels(tab) == []
  for button in ["Undo", "Hide pass 1", "Clear"] { tab.click(button) }
  open_album(tab)
  expect tab.texts(css(".cleared small")) == ["4 passes"]
}

test "a sixth sheet pushes out the oldest, unless that's being opened, and never a kept one" {
  set_time_limit(180s)
  tab = open_with_two_passes()
  keep_sheet(tab)
  open_album(tab)
  kept = "album/{tab.attribute(css(".kept li"), "data-id") else ""}"
  as_kept = tab.stored_file(kept) else panic("it's stored")
  close_dialog(tab)
  tab.click("Clear")
  roll_and_clear(tab, [20, 21, 22, 23, 24, 25])
  expect cleared_wheels(tab) == [25, 24, 23, 22, 21]

  roll_wheel(tab, 26)
  open_sheet(tab, "cleared sheet 5")
  expect tab.texts(css("#gearing")) == ["21 teeth on 156 make 52 petals"] and inked(tab).size == 1
  expect cleared_wheels(tab) == [26, 25, 24, 23, 22, 21]
  expect tab.stored_file(kept) == as_kept
  open_sheet(tab, "sheet 1")
  expect inked(tab) == [gold_pass, blue_pass] and cleared_wheels(tab) == [21, 26, 25, 24, 23, 22]
}

// The table has 25, and the list has the five before it.
fn open_on_a_sixth() -> BrowserTab {
  tab = open_on_circle()
  roll_and_clear(tab, [20, 21, 22, 23, 24])
  roll_wheel(tab, 25)
  tab
}

fn wheels_on_table(tab: BrowserTab) -> List<Int> { pass_rows(tab).map(row => counts_in(row)[0]) }

test "looking at the oldest sheet doesn't lose it, and only a new one pushes any out" {
  set_time_limit(180s)
  tab = open_on_a_sixth()
  second = open_tab("/")
  open_sheet(tab, "cleared sheet 5")
  tab.click("Undo")
  tab.reload()
  expect wheels_on_table(tab) == [25]
  expect cleared_wheels(tab) == [25, 24, 23, 22, 21, 20]
    and cleared_wheels(second) == [25, 24, 23, 22, 21, 20]
  open_sheet(tab, "cleared sheet 5")
  expect wheels_on_table(tab) == [21] and cleared_wheels(tab) == [25, 24, 23, 22, 21, 20]
  tab.click("Clear")
  expect cleared_wheels(tab) == [21, 25, 24, 23, 22, 20]
  roll_and_clear(tab, [26])
  expect cleared_wheels(tab) == [26, 21, 25, 24, 23]
}

test "the list agrees with a plain one, through sessions of clearing and opening at random" {
  set_time_limit(300s)
  var rng = random.new(each(1, 2, 3))
  tab = open_on_a_sixth()
  var model = PlainList { sheets: [24, 23, 22, 21, 20] }, on_table: Int? = 25
  for _ in 0..10 {
    if on_table is none or rng.below(2) == 0 {
      if on_table is not none { tab.click("Delete pass 1") }
      teeth = 20 + rng.below(12)
      roll_wheel(tab, teeth)
      on_table = teeth
    }

    leaving = on_table else panic("there's a sheet")
    if rng.below(3) == 0 {
      tab.click("Clear")
      on_table = none
    } else {
      place = rng.below(model.sheets.size)
      open_sheet(tab, "cleared sheet {place + 1}")
      on_table = model.sheets[place]
    }

    if on_table != leaving {
      model.set_aside(leaving, opened: on_table)
      if rng.below(3) == 0 {
        tab.click("Undo")
        on_table = leaving
      }
    }

    if rng.below(4) == 0 { tab.reload() }
    expect cleared_wheels(tab) == model.sheets and wheels_on_table(tab).first() == on_table
  }
}

test "the oldest of six outlasts another's being put back, and being opened as a kept sheet" {
  set_time_limit(180s)
  tab = open_on_circle()
  roll_and_clear(tab, [20])
  open_sheet(tab, "cleared sheet 1")
  keep_sheet(tab)
  tab.click("Clear")
  roll_and_clear(tab, [21, 22, 23, 24])
  roll_wheel(tab, 25)
  open_sheet(tab, "sheet 1")
  open_album(tab)
  tab.click("Remove cleared sheet 1")
  expect wheels_shown(tab) == [24, 23, 22, 21, 20]
  tab.click("Put it back")
  wait(1s)
  tab.reload()
  expect cleared_wheels(tab) == [25, 24, 23, 22, 21, 20]
}

test "a sheet that's there already moves to the front, but not if it stays on the table" {
  set_time_limit(120s)
  tab = open_on_circle()
  roll_and_clear(tab, [20, 21, 22])
  for _ in 0..2 { open_sheet(tab, "cleared sheet 3") }
  expect cleared_wheels(tab) == [22, 21, 20]
  tab.click("Clear")
  expect cleared_wheels(tab) == [20, 22, 21]
}

test "Undo and Redo leave the list alone" {
  set_time_limit(120s)
  tab = open_on_circle()
  roll_and_clear(tab, [20, 21])
  for _ in 0..3 { tab.click("Undo") }
  expect inked(tab).size == 1 and cleared_wheels(tab) == [21, 20]
  tab.click("Redo")
  expect inked(tab) == [] and cleared_wheels(tab) == [21, 20]
}

test "a removed sheet can be put back in its place, and one that was pushed out stays out" {
  set_time_limit(180s)
  tab = open_on_circle()
  roll_and_clear(tab, [20, 21, 22, 23, 24, 25])
  open_album(tab)
  tab.click("Remove cleared sheet 2")
  expect wheels_shown(tab) == [25, 23, 22, 21]
  is_put_back = each(false, true)
  if is_put_back { tab.click("Put it back") }
  wait(1s)
  tab.reload()
  expect cleared_wheels(tab)
    == if is_put_back { [25, 24, 23, 22, 21].list() } else { [25, 23, 22, 21].list() }
}

test "with storage full, the sheet still goes, the list stays, and the page says to use Undo" {
  set_time_limit(180s)
  tab = open_on_circle()
  roll_and_clear(tab, [20, 21, 22, 23, 24])
  wait(1s)
  tab.set_storage_full(true)
  roll_wheel(tab, 30)
  is_cleared = each(true, false)
  if is_cleared { tab.click("Clear") } else { open_sheet(tab, "cleared sheet 1") }
  expect becomes_true(5s, () => tab.is_visible(only_undo))
  expect inked(tab).size == if is_cleared { 0 } else { 1 }
  expect not inked(tab).has(gold_pass) and cleared_wheels(tab) == [24, 23, 22, 21, 20]
  tab.click("Undo")
  expect inked(tab) == [gold_pass]

  tab.set_storage_full(false)
  wait(20s)
  tab.click("Clear")
  expect cleared_wheels(tab) == [30, 24, 23, 22, 21] and not tab.is_visible(only_undo)
}

test "with storage full, there's no warning for a sheet that's listed already" {
  set_time_limit(180s)
  tab = open_on_circle()
  roll_and_clear(tab, [20, 21, 22])
  open_sheet(tab, "cleared sheet 2")
  tab.set_storage_full(true)
  tab.click("Clear")
  wait(5s)
  expect not tab.is_visible(only_undo) and cleared_wheels(tab) == [22, 21, 20]
  open_sheet(tab, "cleared sheet 2")
  expect wheels_on_table(tab) == [21]
  roll_wheel(tab, 30)
  tab.click("Clear")
  expect becomes_true(5s, () => tab.is_visible(only_undo))
}

// 19 is kept, 20 to 25 are listed, and 26 is nowhere. A save that has just failed, of this sheet or
// of another, mustn't change the answer.
test "with storage full, the page warns of just the sheets that a reload would lose" {
  set_time_limit(300s)
  is_cleared = each(true, false)
  tab = open_on_circle()
  tab.set_frame_rate(4)
  roll_wheel(tab, 19)
  keep_sheet(tab)
  tab.click("Clear")
  roll_and_clear(tab, [20, 21, 22, 23, 24])
  roll_wheel(tab, 25)
  open_sheet(tab, "cleared sheet 5")
  tab.set_storage_full(true)
  roll_wheel(tab, 30)
  tab.click("Save")
  tab.click("Keep in album")
  expect becomes_true(20s, () => notices(tab).size == 1)
  close_dialog(tab)
  tab.click("Delete pass 2")

  for teeth in [19, 20, 26, 26, 25, 24, 22, 21] {
    if wheels_on_table(tab).size == 1 { tab.click("Delete pass 1") }
    roll_wheel(tab, teeth)
    if is_cleared { tab.click("Clear") } else { open_sheet(tab, "cleared sheet 3") }
    wait(5s)
    expect tab.is_visible(only_undo) == (teeth == 26)
    wait(11s)
  }

  tab.reload()
  expect cleared_wheels(tab) == [25, 24, 23, 22, 21, 20]
}

test "every tab sees the list, and two that clear in turn lose nothing" {
  set_time_limit(180s)
  first = open_on_circle()
  second = open_tab("/")
  for teeth in 20..=25 {
    roll_and_clear(if teeth % 2 == 0 { first } else { second }, [teeth])
  }

  expect cleared_wheels(first) == [25, 24, 23, 22, 21]
    and cleared_wheels(second) == [25, 24, 23, 22, 21]
}

test "a sheet that two tabs stored at the same moment is listed once" {
  set_time_limit(120s)
  tab = open_on_circle()
  second = open_tab("/")
  roll_and_clear(tab, [20])
  open_album(tab)
  id = tab.attribute(css(".cleared li"), "data-id") else panic("an id")
  tab.store_file("cleared/twin", tab.stored_file("cleared/{id}")?.body else panic("it's stored"))
  close_dialog(tab)
  expect cleared_wheels(tab) == [20] and cleared_wheels(second) == [20]
}

test "a cleared sheet that can't be read is reported" {
  tab = open_on_circle()
  tab.store_file("cleared/damaged", `{"at":`.bytes)
  tab.reload()
  open_album(tab)
  expect becomes_true(5s, () => tab.is_visible("1 cleared sheet couldn't be read."))
}

test "opening a sheet that the page couldn't have made leaves the table and the list alone" {
  set_time_limit(120s)
  tab = open_on_circle()
  roll_and_clear(tab, [20])
  open_album(tab)
  name = "cleared/{read_attribute(tab, ".cleared li", "data-id")}"
  var record = json.decode<Cleared>(tab.stored_file(name)?.text() else panic("it's stored"))
  record.sheet.passes[0].ring = 3
  tab.store_file(name, json.encode(record).bytes)
  tab.reload()
  roll_wheel(tab, 30)
  open_sheet(tab, "cleared sheet 1")
  expect notices(tab) == ["That sheet couldn't be read."]
  expect wheels_on_table(tab) == [30] and cleared_wheels(tab) == [20]
}

test "a sheet whose passes are all hidden is listed too" {
  set_time_limit(120s)
  tab = open_on_circle()
  roll_wheel(tab, 20)
  tab.click("Hide pass 1")
  tab.click("Clear")
  open_album(tab)
  expect becomes_true(20s, () => tab.count(css(".cleared img")) == 1)
}

fn is_called_kept(tab: BrowserTab) -> Bool {
  tab.click("Save")
  wait(1s)
  is_kept = tab.is_visible("Kept")
  expect tab.is_visible("Keep in album") != is_kept
  close_dialog(tab)
  is_kept
}

test "a card goes to both parts of the album, and one with another margin is another sheet" {
  set_time_limit(120s)
  tab = open_on_tea_card()
  keep_sheet(tab)
  tab.reload()
  expect chosen_page(tab) == "Upright A6 10 mm" and words_outcome(tab) == "Set at 22 points."
  expect is_called_kept(tab)
  tab.type("Ink of the words", "Gold")
  expect not is_called_kept(tab)
  tab.click("Undo")
  tab.type("Margin", "12")
  expect not is_called_kept(tab)

  tab.click("Clear")
  expect chosen_page(tab) == "Upright A6 12 mm"
  expect tab.value("Words") == "Tea & <cake>\nFrom all of us"
  open_album(tab)
  expect becomes_true(20s, () => tab.count(css(".album img")) == 2)
  expect wheels_shown(tab) == [31]
  for thumbnail in tab.bounding_boxes(css(".album img")) {
    expect (thumbnail.width / thumbnail.height).is_near(105.0 / 148.0, 0.02)
  }

  tab.click("Open sheet 1")
  wait(1s)
  expect chosen_page(tab) == "Upright A6 10 mm" and words_outcome(tab) == "Set at 22 points."
  open_sheet(tab, "cleared sheet 1")
  expect chosen_page(tab) == "Upright A6 12 mm" and inked(tab).size == 1
}
