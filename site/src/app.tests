import test_tabs { css, open_tab, wait }
import ./page_helpers { inked, laps, open_on_circle, pass_rows, ring_teeth, words_outcome }
import ./print_helpers { download_svg }

with test_tabs

test "the README's first lace goes as it says" {
  set_time_limit(120s)
  tab = open_tab("/")
  tab.set_frame_rate(4)
  tab.click("Circle")
  expect ring_teeth(tab) == "156 teeth" and inked(tab) == []
  tab.type("Teeth", "30")
  expect laps(tab) == "5 laps to come home"
  expect tab.texts(css("#gearing")) == ["30 teeth on 156 make 26 petals"]
  tab.click("Roll")
  wait(10s)
  expect laps(tab) == "Home after 5 laps" and pass_rows(tab) == ["30 inside 156 · 5 laps"]
  tab.click("A6")
  tab.type("Words", "Hi")
  expect words_outcome(tab) == "Set at 48 points."
  svg = download_svg(tab)
  expect tab.downloads()[0].name == "lace.svg" and svg.contains(`width="105mm" height="148mm"`)
  expect svg.contains(`stroke="#ffd166"`) and svg.contains(">Hi</text>")
}

test "the page fits a phone, a tablet and a laptop" {
  tab = open_tab("/")
  tab.click("Finish now")
  for (width, height) in [
    (340, 700), (390, 800), (720, 1000), (1024, 700), (1180, 700), (1440, 900),
  ] {
    tab.resize(width, height)
    expect not tab.overflows_horizontally(css("html"))
    stage = tab.bounding_box(css("#stage"))
    expect stage.width.is_near(stage.height, 1.0) and stage.y + stage.height < F64(height)
  }
}

test "every tip is on a control that the keyboard can reach" {
  tab = open_tab("/")
  expect tab.count(css("[data-tip]")) > 0
  expect tab.count(css("button[data-tip], input[data-tip]")) == tab.count(css("[data-tip]"))
}

test "nothing that's pressed at random breaks the page" {
  set_time_limit(120s)
  tab = open_on_circle()
  tab.set_frame_rate(2)
  tab.run_random_steps(80)
}
