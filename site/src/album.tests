import test_tabs { BrowserTab, becomes_true, css, wait }
import ./page_helpers { blue_pass, gold_pass, inked, open_on_circle, open_with_two_passes }

with test_tabs

fn keep_sheet(tab: BrowserTab) {
  tab.click("Save")
  tab.click("Keep in album")
  expect becomes_true(20s, () => tab.is_visible("Kept"))
  expect tab.is_disabled("Kept")
  tab.click("Close")
  wait(1s)
}

test "an empty album says how to fill it" {
  tab = open_on_circle()
  tab.click("Album")
  expect becomes_true(
    5s,
    () => tab.is_visible("Nothing here yet. Press Save, and then Keep in album."),
  )
}

test "kept sheets outlast a reload, and opening one can be undone" {
  tab = open_with_two_passes()
  keep_sheet(tab)
  tab.click("Delete pass 2")
  keep_sheet(tab)
  tab.reload()
  tab.click("Album")
  expect becomes_true(5s, () => tab.texts(css(".album li small")) == ["1 pass", "2 passes"])
  expect tab.count(css(".album img")) == 2

  tab.click("Open sheet 2")
  expect inked(tab) == [gold_pass, blue_pass]
  expect tab.is_visible("Replay") and tab.value("Teeth") == "32"
  tab.click("Undo")
  expect inked(tab) == [gold_pass]
}

test "a sheet that's taken out can be put back" {
  tab = open_with_two_passes()
  keep_sheet(tab)
  tab.click("Album")
  tab.click("Remove sheet 1")
  expect tab.count(css(".album li")) == 0
  tab.click("Put it back")
  expect tab.texts(css(".album li small")) == ["2 passes"]
}
