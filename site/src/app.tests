import test_tabs { css, open_tab }

with test_tabs

// The circle's radius is 312, and a ring's radius is 2 for each tooth.
test "a borrowed shape becomes the ring" {
  tab = open_tab("/")
  tab.click("Circle")
  expect tab.texts(css("#ring-teeth")) == ["156 teeth"]
}
