import test_tabs { css, open_tab }
import ./page_helpers { open_on_circle }

with test_tabs

test "the page fits a phone, a tablet and a laptop" {
  tab = open_tab("/")
  tab.click("Finish now")
  for (width, height) in [
    (340, 700), (390, 800), (720, 1000), (1024, 700), (1180, 700), (1440, 900),
  ] {
    tab.resize(width, height)
    expect not tab.overflows_horizontally(css("html"))
    stage = tab.bounding_box(css("#stage"))
    expect stage.width.is_near(stage.height, 1.0) and stage.y + stage.height < F64(height)
  }
}

test "every tip is on a control that the keyboard can reach" {
  tab = open_tab("/")
  expect tab.count(css("[data-tip]")) > 0
  expect tab.count(css("button[data-tip], input[data-tip]")) == tab.count(css("[data-tip]"))
}

test "nothing that's pressed at random breaks the page" {
  set_time_limit(120s)
  tab = open_on_circle()
  tab.set_frame_rate(2)
  tab.run_random_steps(80)
}
