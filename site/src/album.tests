import test_tabs { BrowserTab, becomes_true, css, open_tab, wait }
import ./example
import ./page_helpers {
  blue_pass, gold_pass, inked, keep_sheet, open_album, open_on_circle, open_with_two_passes,
}

with test_tabs

test "an empty album says how to fill it" {
  tab = open_on_circle()
  open_album(tab)
  expect becomes_true(
    5s,
    () => tab.is_visible("Nothing here yet. Press Save, and then Keep in album."),
  )
}

test "an album whose only sheet can't be read isn't called empty" {
  tab = open_on_circle()
  tab.store_file("album/damaged", `{"at":`.bytes)
  tab.reload()
  open_album(tab)
  expect becomes_true(5s, () => tab.is_visible("1 kept sheet couldn't be read."))
  expect tab.count(css(".album .empty")) == 0
}

test "every stored sheet is either listed or reported" {
  set_time_limit(120s)
  (sound, damaged) = (each(0, 2), each(0, 2))
  text = json.encode(Kept { at: Clock.now(), sheet: SavedSheet.of(example.sheet()), thumbnail: [] })
  tab = open_on_circle()
  for number in 0..sound { tab.store_file("album/sound-{number}", text.bytes) }
  for number in 0..damaged {
    tab.store_file("album/cut-{number}", text.bytes[..100 * number])
  }

  expect after_reload(tab).size == sound
  expect tab.is_visible("2 kept sheets couldn't be read.") == (damaged == 2)
  expect tab.count(css(".album .empty")) == if sound + damaged == 0 { 1 } else { 0 }
}

test "kept sheets outlast a reload, and opening one can be undone" {
  tab = open_with_two_passes()
  keep_sheet(tab)
  tab.click("Delete pass 2")
  keep_sheet(tab)
  tab.reload()
  open_album(tab)
  expect becomes_true(5s, () => tab.texts(css(".album li small")) == ["1 pass", "2 passes"])
  expect tab.count(css(".album img")) == 2

  tab.click("Open sheet 2")
  expect inked(tab) == [gold_pass, blue_pass]
  expect tab.is_visible("Replay") and tab.value("Teeth") == "32"
  tab.click("Undo")
  expect inked(tab) == [gold_pass]
}

test "a sheet that's taken out can be put back" {
  tab = open_with_two_passes()
  keep_sheet(tab)
  open_album(tab)
  tab.click("Remove sheet 1")
  expect tab.count(css(".album li")) == 0
  tab.click("Put it back")
  expect tab.texts(css(".album li small")) == ["2 passes"]
}

// The caption of each sheet that a fresh visit finds in the album.
fn after_reload(tab: BrowserTab) -> List<Text> {
  tab.reload()
  open_album(tab)
  expect becomes_true(5s, () => tab.count(css(".album li, .album .empty, .album .trouble")) > 0)
  tab.texts(css(".album li small"))
}

const no_room_to_keep = "This browser has no room to keep it. Download it instead."

test "with the browser's storage full, a sheet is never called kept, and older ones stay" {
  set_time_limit(120s)
  tab = open_with_two_passes()
  keep_sheet(tab)
  tab.click("Delete pass 2")
  tab.set_storage_full(true)
  tab.click("Save")
  always(
    () => not tab.is_visible("Kept"),
    () => {
      tab.click("Keep in album")
      expect becomes_true(20s, () => tab.is_visible(no_room_to_keep))
    },
  )

  tab.click("Close")
  open_album(tab)
  expect tab.texts(css(".album li small")) == ["2 passes"]
  expect after_reload(tab) == ["2 passes"]
}

test "a sheet that there was no room for can be kept once there is" {
  set_time_limit(120s)
  tab = open_with_two_passes()
  tab.set_storage_full(true)
  tab.click("Save")
  tab.click("Keep in album")
  expect becomes_true(20s, () => tab.is_visible(no_room_to_keep))
  tab.click("Close")
  tab.set_storage_full(false)
  keep_sheet(tab)
  expect after_reload(tab) == ["2 passes"]
}

test "a sheet that there's no room to put back is offered until there is" {
  set_time_limit(120s)
  tab = open_with_two_passes()
  keep_sheet(tab)
  tab.set_storage_full(true)
  open_album(tab)
  tab.click("Remove sheet 1")
  wait(1s)
  tab.click("Put it back")
  expect becomes_true(5s, () => tab.is_visible("This browser has no room to put it back."))
  expect tab.count(css(".album li")) == 0

  // It takes a while to make room, and until then the offer has the only copy of the sheet.
  tab.click("Close")
  wait(1m)
  tab.set_storage_full(false)
  tab.click("Try again")
  wait(1s)
  expect after_reload(tab) == ["2 passes"]
}

test "two tabs can each keep a sheet, and neither is lost" {
  set_time_limit(120s)
  first = open_with_two_passes()
  second = open_tab("/")
  first.click("Save")
  first.click("Keep in album")
  second.click("Delete pass 2")
  keep_sheet(second)
  expect after_reload(first).sorted() == ["1 pass", "2 passes"]
}
