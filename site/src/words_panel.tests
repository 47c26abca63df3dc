import test_tabs { css, open_tab, wait }
import ./page_helpers { gold_pass, inked, laps, open_on_circle, open_with_two_passes }

with test_tabs

test "five lines of forty characters are accepted, and no more" {
  line = each("x", "e\u{301}", "👩‍👩‍👧").repeat(40)
  full = List.filled(5, line).join("\n")
  expect Words.of(full) is not none
  expect Words.of(full + "x") is none and Words.of(full + "\n") is none
}

test "a key or a paste that would be too much is refused, and the page says why" {
  tab = open_on_circle()
  tab.type("Words", "x".repeat(41))
  expect tab.value("Words") == "x".repeat(40)
  expect tab.texts(css("#words-limit")) == ["That's too much. Up to 5 lines of 40 characters."]
  tab.type("Words", "1\n2")
  expect tab.texts(css("#words-limit")) == ["Up to 5 lines of 40 characters."]
  tab.paste("Words", "\n3\n4\n5\n6")
  tab.reload()
  expect tab.value("Words") == "1\n2"
}

test "a refused key leaves the cursor where it was" {
  tab = open_on_circle()
  tab.type("Words", "{"x".repeat(39)}y\nend")
  for key in ["left", "left", "left", "left", "left", "a", "backspace", "b"] { tab.press(key) }
  expect tab.value("Words") == "{"x".repeat(38)}by\nend"
}

test "typing never rolls, pauses or finishes a pass" {
  tab = open_on_circle()
  tab.type("Teeth", "30")
  tab.type("Words", "r R")
  expect inked(tab) == []
  tab.click("Roll")
  tab.type("Words", "For")
  tab.press("f")
  expect tab.value("Words") == "Forf" and laps(tab) == "Lap 1 of 5" and tab.is_visible("Pause")
}

test "a run of typing is one step, whether it's undone by the button or by the keys" {
  tab = open_on_circle()
  tab.type("Words", "Hello")
  tab.type("Ink of the words", "Rose")
  tab.type("Words", "Hello there")
  tab.press("control+z")
  expect tab.value("Words") == "Hello" and tab.value("Ink of the words") == "rose"
  tab.click("Undo")
  expect tab.value("Words") == "Hello" and tab.value("Ink of the words") == "silver"
  tab.click("Undo")
  expect tab.value("Words") == ""
  tab.press_in("Words", "control+shift+z")
  expect tab.value("Words") == "Hello"
}

test "the words outlast a reload, Clear and a new loop, and reach other tabs" {
  tab = open_with_two_passes()
  other = open_tab("/")
  tab.type("Words", " Tea &\n\n<cake> ")
  tab.type("Ink of the words", "Lime")
  wait(100ms)
  expect other.value("Words") == " Tea &\n\n<cake> "
  other.click("Delete pass 2")
  wait(100ms)
  tab.reload()
  expect inked(tab) == [gold_pass]
  tab.click("Clear")
  tab.click("Star")
  wait(1s)
  expect tab.value("Words") == " Tea &\n\n<cake> " and tab.value("Ink of the words") == "lime"
}
