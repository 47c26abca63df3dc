// Moving the lace to the ring that's on the table.
import random
import test_tabs { BrowserTab, css, open_tab, role, wait }
import ./helpers { counts_in }
import ./page_helpers {
  blue_pass, chosen_page, gold_pass, inked, keep_sheet, notices, open_album, open_on_circle,
  open_with_two_passes, pass_rows, read_attribute, ring_teeth, roll_to_the_end, roll_two_passes,
  roll_wheel, slider_end, words_outcome,
}
import ./print_helpers { download_svg, expect_ink, ink_of }

with test_tabs

const move = "Move lace to this ring"

// Each visible pass's first lap as it's drawn, from the bottom up.
fn first_laps(tab: BrowserTab) -> List<Text> {
  List.filled_by(tab.count(css(".pass")), index => {
    read_attribute(tab, ".pass:nth-of-type({index + 1}) path:first-of-type", "d")
  })
}

// Presses the button once earlier notices have gone, and gives the new ones, oldest first.
fn move_lace(tab: BrowserTab) -> List<Text> {
  wait(11s)
  expect notices(tab) == []
  tab.click(move)
  notices(tab)
}

// A first visit from another browser, with the oval borrowed.
fn open_afresh_on_oval() -> BrowserTab {
  tab = open_tab("/", browser: "another")
  tab.click("Oval")
  tab
}

test "there's nothing to move on the example, or after Clear" {
  tab = open_tab("/")
  expect tab.is_disabled(move)
  tab.click("Clear")
  expect tab.is_disabled(move)
}

test "moved passes are just the ones that rolling on the new ring gives" {
  set_time_limit(120s)
  tab = open_with_two_passes()
  expect tab.is_disabled(move)
  tab.click("Oval")
  expect move_lace(tab) == ["Moved 2 passes."]
  expect pass_rows(tab) == ["32 outside 168 · 4 laps", "30 inside 168 · 5 laps"]
  expect tab.is_disabled(move)
  by_hand = open_afresh_on_oval()
  roll_two_passes(by_hand)
  expect download_svg(tab) == download_svg(by_hand)
}

test "a hidden pass stays on its own ring, and can be moved once it shows" {
  tab = open_with_two_passes()
  on_circle = tab.attribute(css(".pass:nth-of-type(1) path:first-of-type"), "d")
  tab.click("Hide pass 1")
  tab.click("Oval")
  expect move_lace(tab) == ["Moved 1 pass."] and tab.is_disabled(move)
  tab.click("Show pass 1")
  expect pass_rows(tab) == ["32 outside 168 · 4 laps", "30 inside 156 · 5 laps"]
  expect tab.attribute(css(".pass:nth-of-type(1) path:first-of-type"), "d") == on_circle
  expect move_lace(tab) == ["Moved 1 pass."]
  expect pass_rows(tab) == ["32 outside 168 · 4 laps", "30 inside 168 · 5 laps"]
}

// Inside, the star takes up to 35 teeth.
test "a pass whose wheel is too large stays behind, and the page says why" {
  tab = open_on_circle()
  for teeth in [36, 35, 52] { roll_wheel(tab, teeth, hole: 88) }
  tab.click("Star")
  expect move_lace(tab) == [
    "Moved 1 pass.",
    "2 passes stayed behind, since their wheels are too large for this ring: 52 inside, 36 inside.",
  ]
  expect pass_rows(tab)
    == ["52 inside 156 · 1 lap", "35 inside 168 · 5 laps", "36 inside 156 · 3 laps"]
  expect tab.is_enabled(move)
}

test "if no wheel fits, nothing changes, and there's no step to undo" {
  tab = open_on_circle()
  roll_wheel(tab, 36, hole: 88)
  tab.click("Star")
  tab.click("Roll")
  tab.click("Pause")
  expect move_lace(tab) == [
    "Moved 0 passes.",
    "1 pass stayed behind, since its wheel is too large for this ring: 36 inside.",
  ]
  expect tab.is_visible("Resume")
  tab.click("Undo")
  expect pass_rows(tab) == ["36 inside 156 · 3 laps"]
}

test "a border follows the Frame when the card is turned sideways, and so do the fit and the words" {
  set_time_limit(120s)
  tab = open_tab("/")
  tab.click("A6")
  tab.click("Frame")
  roll_wheel(tab, 23, hole: 100)
  tab.type("Words", "Happy Birthday")
  tab.click("Sideways")
  upright = ink_of(download_svg(tab))[0]
  expect upright.low.x.is_near(45.7, 0.5) and upright.high.x.is_near(102.3, 0.5)
  tab.click("Frame")
  size_before = words_size(tab)
  expect move_lace(tab) == ["Moved 1 pass."]
  expect pass_rows(tab) == ["23 inside 204 · 23 laps"]
  expect_ink(ink_of(download_svg(tab))[0], (11.0, 137.0), (11.0, 94.0), within: 1.0)
  expect words_size(tab) > 2 * size_before
  expect chosen_page(tab) == "Sideways A6 10 mm" and tab.value("Words") == "Happy Birthday"
}

fn words_size(tab: BrowserTab) -> Int {
  counts_in(words_outcome(tab)).first() else panic("the words are set")
}

test "a Shift beyond the slider's end wraps round" {
  set_time_limit(120s)
  tab = open_on_circle()
  tab.type("Teeth", "26")
  tab.type("Shift", "13")
  roll_to_the_end(tab)
  expect pass_rows(tab) == ["26 inside 156 · 1 lap"]
  tab.click("Oval")
  tab.click(move)
  expect pass_rows(tab) == ["26 inside 168 · 13 laps"]
  by_hand = open_afresh_on_oval()
  by_hand.type("Teeth", "26")
  by_hand.type("Shift", "1")
  roll_to_the_end(by_hand)
  expect download_svg(tab) == download_svg(by_hand)
}

test "the page says when a move puts one pass exactly under another, and Undo parts them" {
  set_time_limit(120s)
  shift = each(12, 13, 0)
  tab = open_on_circle()
  roll_wheel(tab, 26, hole: 88)
  tab.click("Sky ink")
  tab.type("Shift", "{shift}")
  roll_to_the_end(tab)
  on_circle = first_laps(tab)
  tab.click("Oval")
  both = ["Moved 2 passes.", "1 pass now lies exactly under another."]
  expect move_lace(tab).join(" | ") == both[..if shift == 12 { 2 } else { 1 }].join(" | ")
  expect inked(tab) == ["#ffd166 1.4 13", "#6cb4ff 1.4 13"]
  tab.click("Undo")
  expect first_laps(tab) == on_circle
}

test "one move can leave a pass behind and cover another, and the page says both" {
  tab = open_on_circle()
  for teeth in [36, 30] { roll_wheel(tab, teeth, hole: 88) }
  tab.click("Star")
  roll_wheel(tab, 30, hole: 88)
  expect move_lace(tab) == [
    "Moved 1 pass.",
    "1 pass stayed behind, since its wheel is too large for this ring: 36 inside.",
    "1 pass now lies exactly under another.",
  ]
}

// Whether each visible pass has the same line drawn over it, going by the screen alone.
fn are_covered(tab: BrowserTab) -> List<Bool> {
  lines = first_laps(tab)
  List.filled_by(lines.size, index => lines[index + 1..].has(lines[index]))
}

// The choices are few, so that passes often come out alike. The largest wheels stay behind.
test "whatever is moved, the page counts just the passes that have newly gone from sight" {
  set_time_limit(180s)
  var rng = random.new(each(0..12))
  tab = open_on_circle()
  for _ in 0..9 {
    if rng.below(3) == 0 { tab.click(["Circle", "Oval", "Star"][rng.below(3)]) }
    tab.click(if rng.below(6) == 0 { "Outside" } else { "Inside" })
    tab.type("Teeth", "{if rng.below(5) == 0 { slider_end(tab, "Teeth") } else { 26 }}")
    tab.type("Pen hole", if rng.below(6) == 0 { "89" } else { "88" })
    last_shift = slider_end(tab, "Shift")
    if last_shift > 0 { tab.type("Shift", "{rng.below(min(last_shift + 1, 5))}") }
    tab.click(role(:button, ["Gold ink", "Sky ink"][rng.below(2)]))
    tab.click(["Fine", "Bold"][rng.below(2)])
    tab.press("r")
    tab.press("f")
  }

  tab.click("Hide pass {1 + rng.below(pass_rows(tab).size)}")
  for shape in ["Oval", "Star"] {
    tab.click(shape)
    before = are_covered(tab)
    said = move_lace(tab).filter(notice => notice.contains("under"))
    var count = 0
    for index, is_covered in are_covered(tab) {
      if is_covered and not before[index] { count += 1 }
    }

    expect said == match count {
      0 => List<Text>()
      1 => ["1 pass now lies exactly under another."]
      else => ["{count} passes now lie exactly under others."]
    }
  }
}

test "a move is one step apart from Smoothing's, outlasts a reload, and reaches another tab" {
  tab = open_tab("/")
  tab.click("Star")
  roll_wheel(tab, 28, hole: 88)
  first_line = tab.attribute(css(".pass path"), "d")
  second = open_tab("/")
  tab.type("Smoothing", "50")
  expect pass_rows(tab) == ["28 inside 168 · 1 lap"]
  tab.click(move)
  expect pass_rows(tab) == ["28 inside 156 · 7 laps"]
  tab.click("Undo")
  expect pass_rows(tab) == ["28 inside 168 · 1 lap"] and tab.value("Smoothing") == "50"
  expect tab.attribute(css(".pass path"), "d") == first_line and tab.is_enabled(move)
  tab.click("Redo")
  tab.reload()
  wait(100ms)
  expect pass_rows(tab) == ["28 inside 156 · 7 laps"] and tab.is_disabled(move)
  expect pass_rows(second) == ["28 inside 156 · 7 laps"] and second.is_disabled(move)
  expect inked(tab) == ["#ffd166 1.4 7"] and inked(second) == inked(tab)
}

test "a rolling pass is completed, and the controls and the album stay as they are" {
  set_time_limit(120s)
  tab = open_with_two_passes()
  keep_sheet(tab)
  tab.click("Oval")
  tab.type("Teeth", "21")
  tab.click("Lime ink")
  tab.click("Roll")
  expect tab.is_visible("Pause")
  tab.click(move)
  expect tab.is_visible("Moved 2 passes.")
  expect inked(tab) == [gold_pass, "#6cb4ff 2.6 4", "#b4e86e 2.6 1"]
  expect tab.is_visible("Replay") and tab.count(css(".wet path")) == 0
  expect tab.value("Teeth") == "21" and tab.attribute("Outside", "aria-pressed") == "true"
  expect tab.attribute("Lime ink", "aria-pressed") == "true"

  open_album(tab)
  expect tab.count(css(".cleared li")) == 0 and tab.count(css(".kept li")) == 1
  tab.click("Open sheet 1")
  expect pass_rows(tab) == ["32 outside 156 · 8 laps", "30 inside 156 · 5 laps"]
  expect ring_teeth(tab) == "156 teeth" and tab.is_disabled(move)
}

test "a wheel, a pen and lifted gears that no pass has used are left as they are" {
  tab = open_with_two_passes()
  tab.click("Oval")
  tab.type("Teeth", "17")
  tab.click("Rose ink")
  tab.click("Lift the gears")
  tab.click(move)
  expect inked(tab) == [gold_pass, "#6cb4ff 2.6 4"]
  expect tab.value("Teeth") == "17" and tab.attribute("Rose ink", "aria-pressed") == "true"
  expect tab.attribute("Lift the gears", "aria-pressed") == "true"
}

test "Ctrl+Z undoes every moved pass at once, though the pressed button is now disabled" {
  tab = open_with_two_passes()
  tab.click("Oval")
  tab.press_in(move, "enter")
  expect tab.is_disabled(move)
  tab.press("control+z")
  expect inked(tab) == [gold_pass, blue_pass] and ring_teeth(tab) == "168 teeth"
}

test "a new loop clears the example's lace, unless that has been moved" {
  tab = open_tab("/")
  tab.type("Smoothing", "50")
  is_moved = each(false, true)
  if is_moved { expect move_lace(tab) == ["Moved 4 passes."] }
  tab.click("Oval")
  expect pass_rows(tab).size == if is_moved { 4 } else { 0 }
}
