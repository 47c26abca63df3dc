// Moving the lace to the ring that's on the table.
import test_tabs { BrowserTab, css, open_tab, wait }
import ./page_helpers { open_on_circle, open_with_two_passes, roll_two_passes, roll_wheel }
import ./print_helpers { download_svg }

with test_tabs

const move = "Move lace to this ring"

fn listed(tab: BrowserTab) -> List<Text> { tab.texts(css(".pass-row small")) }

// Presses the button once earlier notices have gone, and gives the new ones, oldest first.
fn move_lace(tab: BrowserTab) -> List<Text> {
  wait(11s)
  expect tab.count(css("[data-kind]")) == 0
  tab.click(move)
  tab.texts(css("[data-kind]")).reversed().map(toast => toast.replace(" ×", ""))
}

// A first visit from another browser, with the oval borrowed.
fn open_afresh_on_oval() -> BrowserTab {
  tab = open_tab("/", browser: "another")
  tab.click("Oval")
  tab
}

test "there's nothing to move on the example, or after Clear" {
  tab = open_tab("/")
  expect tab.is_disabled(move)
  tab.click("Clear")
  expect tab.is_disabled(move)
}

test "moved passes are just the ones that rolling on the new ring gives" {
  set_time_limit(120s)
  tab = open_with_two_passes()
  expect tab.is_disabled(move)
  tab.click("Oval")
  expect move_lace(tab) == ["Moved 2 passes."]
  expect listed(tab) == ["32 outside 168 · 4 laps", "30 inside 168 · 5 laps"]
  expect tab.is_disabled(move)
  by_hand = open_afresh_on_oval()
  roll_two_passes(by_hand)
  expect download_svg(tab) == download_svg(by_hand)
}

test "a hidden pass stays on its own ring, and can be moved once it shows" {
  tab = open_with_two_passes()
  on_circle = tab.attribute(css(".pass:nth-of-type(1) path:first-of-type"), "d")
  tab.click("Hide pass 1")
  tab.click("Oval")
  expect move_lace(tab) == ["Moved 1 pass."] and tab.is_disabled(move)
  tab.click("Show pass 1")
  expect listed(tab) == ["32 outside 168 · 4 laps", "30 inside 156 · 5 laps"]
  expect tab.attribute(css(".pass:nth-of-type(1) path:first-of-type"), "d") == on_circle
  expect move_lace(tab) == ["Moved 1 pass."]
  expect listed(tab) == ["32 outside 168 · 4 laps", "30 inside 168 · 5 laps"]
}

// Inside, the star takes up to 35 teeth.
test "a pass whose wheel is too large stays behind, and the page says why" {
  tab = open_on_circle()
  for teeth in [36, 35, 52] { roll_wheel(tab, teeth, 88) }
  tab.click("Star")
  expect move_lace(tab) == [
    "Moved 1 pass.",
    "2 passes stayed behind, since their wheels are too large for this ring: 52 inside, 36 inside.",
  ]
  expect listed(tab)
    == ["52 inside 156 · 1 lap", "35 inside 168 · 5 laps", "36 inside 156 · 3 laps"]
  expect tab.is_enabled(move)
}

test "if no wheel fits, nothing changes, and there's no step to undo" {
  tab = open_on_circle()
  roll_wheel(tab, 36, 88)
  tab.click("Star")
  tab.click("Roll")
  tab.click("Pause")
  expect move_lace(tab) == [
    "Moved 0 passes.",
    "1 pass stayed behind, since its wheel is too large for this ring: 36 inside.",
  ]
  expect tab.is_visible("Resume")
  tab.click("Undo")
  expect listed(tab) == ["36 inside 156 · 3 laps"]
}
