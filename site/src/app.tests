import test_tabs { css, open_tab, wait }
import ./visitor { caption, open_page }

with test_tabs

test "the landscape is dark, and fills the window at any size" {
  tab = open_tab("/")
  tab.resize(each(390, 1280), 800)
  wait(100ms)
  stage = tab.bounding_box(css(".stage"))
  corner = tab.color_at(css("#night"), stage.width - 2.0, stage.height - 2.0)
  expect corner.a == 255 and corner.b < 60
  expect not tab.overflows_horizontally(css("html"))
}

test "the browser's own speaker plays a thunder to its end" {
  tab = open_page()
  tab.set_frame_rate(2)
  tab.click("Strike")
  wait(10s)
  expect caption(tab) == "Now hear the same bolt from somewhere else, or draw another."
}
