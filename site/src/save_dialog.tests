import test_tabs { becomes_true, css, open_tab, wait }
import ./helpers { attribute }
import ./page_helpers {
  close_dialog, no_room_for_words, open_on_circle, open_on_dense_circle, open_with_two_passes,
  read_attribute,
}

with test_tabs

test "there's nothing to save until some ink shows" { expect open_on_circle().is_disabled("Save") }

// The ring is up to 312.2 from the middle, so the outer pass reaches 312.2 + 64 + 88% of 64, and
// the frame is 14% wider.
test "the SVG has the laps that are on the paper, in order, and nothing else" {
  tab = open_with_two_passes()
  first_lap = tab.attribute(css(".pass:nth-of-type(1) path:first-of-type"), "d") else "missing"
  tab.click("Save")
  expect tab.count(css(".picture path")) == 13
  tab.click("Download SVG")
  [file] = tab.downloads() else panic("one download")
  svg = file.text()
  expect file.name == "lace.svg"
  expect svg.starts_with(`<svg xmlns="http://www.w3.org/2000/svg" viewBox="-494 -494 987 987"`)
  expect svg.contains(`fill="#12172b"`) and svg.contains(first_lap) and svg.ends_with("</svg>")
  [_, gold, blue] = svg.split_text("<g ").list() else panic("two passes")
  expect gold.starts_with(`fill="none" stroke="#ffd166" stroke-width="1.4"`)
  expect blue.starts_with(`fill="none" stroke="#6cb4ff" stroke-width="2.6"`)
  expect [gold, blue].map(pass => pass.lines().count(line => line.starts_with("<path"))) == [5, 8]
}

test "a hidden pass isn't saved, and one that's still being drawn is saved whole" {
  tab = open_with_two_passes()
  tab.click("Hide pass 1")
  tab.click("Replay")
  tab.click("Save")
  tab.click("Download SVG")
  expect tab.downloads()[0].text().lines().count(line => line.starts_with("<path")) == 8
}

test "another tab's Clear doesn't blank the lace that's being saved" {
  tab = open_with_two_passes()
  tab.click("Save")
  open_tab("/").click("Clear")
  wait(100ms)
  tab.click("Download SVG")
  expect tab.downloads()[0].text().lines().count(line => line.starts_with("<path")) == 13
}

test "Save shows and gives the lace that it was pressed on, whatever another tab does" {
  tab = open_with_two_passes()
  tab.click("Save")
  tab.click("Download SVG")
  open_tab("/").click(each("Hide pass 1", "Delete pass 2", "Cream"))
  wait(100ms)
  tab.click("Download SVG")
  [before, after] = tab.downloads() else panic("two downloads")
  expect tab.count(css(".picture path")) == 13 and after == before
}

// The inner pass alone reaches 312.2 - 60 + 88% of 60, and the frame is 14% wider.
test "the close look and the SVG frame just the visible ink, in the paper's own pens" {
  tab = open_with_two_passes()
  tab.click("Hide pass 2")
  tab.click("Save")
  tab.click("Download SVG")
  svg = tab.downloads()[0].text()
  expect tab.attribute(css(".picture"), "viewBox") == "-348 -348 696 696"
  expect svg.contains(`viewBox="-348 -348 696 696"`) and tab.count(css(".picture path")) == 5
  for (name, value) in [("stroke", "#ffd166"), ("stroke-width", "1.4"), ("stroke-opacity", "0.8")] {
    expect tab.attribute(css(".pass"), name) == value
    expect tab.attribute(css(".picture g"), name) == value
    expect svg.contains(" {name}=\"{value}\"")
  }

  on_paper =
    List.filled_by(5, lap => tab.attribute(css(".pass path:nth-of-type({lap + 1})"), "d") else "")
  expect svg.lines().filter(line => line.starts_with("<path")).join("")
    == on_paper.map(path => "<path d=\"{path}\"/>").join("")
}

test "the PNG is 2400 pixels square, and has more in it for each pass" {
  tab = open_with_two_passes()
  for count in 1..=2 {
    tab.click("Save")
    tab.click("Download PNG")
    expect becomes_true(20s, () => tab.downloads().size == count)
    tab.click("Close")
    tab.click("Hide pass {count}")
  }

  [both, one] = tab.downloads() else panic("two downloads")
  expect both.name == "lace.png" and both.body[1..4] == "PNG".bytes
  expect both.body.be32(16) == 2400 and both.body.be32(20) == 2400
  expect both.body.size > one.body.size > 200_000
}

test "Without paper leaves the close look its paper, and is off again when Save next opens" {
  set_time_limit(120s)
  midnight = "background-color: rgb(18, 23, 43);"
  tab = open_on_dense_circle()
  for button in ["A6", "Save", "Without paper"] { tab.click(button) }
  expect tab.is_checked("Without paper") and read_attribute(tab, ".picture", "style") == midnight
  close_dialog(tab)
  tab.click("Save")
  expect not tab.is_checked("Without paper")
  tab.click("Download SVG")
  paper = tab.downloads()[0].text().lines()[1]
  expect paper.starts_with("<rect ") and attribute(paper, "fill") == "#12172b"
}

test "an upright page and its warning leave the buttons in sight" {
  tab = open_tab("/")
  tab.click("Finish now")
  tab.click("A6")
  tab.type("Words", "Happy birthday")
  tab.click("Save")
  expect tab.texts(css(".saving .unset")) == [no_room_for_words]
  for (width, height) in [(360, 740), (1024, 700), (1440, 900)] {
    tab.resize(width, height)
    wait(1s)
    (dialog, button) = (tab.bounding_box(css(".saving")), tab.bounding_box("Download PNG"))
    expect button.y + button.height < dialog.y + dialog.height < F64(height)
  }
}
