import test_tabs { css, open_tab, wait }

with test_tabs

test "the landscape is dark, and fills the window at any size" {
  tab = open_tab("/")
  tab.resize(each(390, 1280), 800)
  wait(100ms)
  stage = tab.bounding_box(css(".stage"))
  corner = tab.color_at(css("#night"), stage.width - 2.0, stage.height - 2.0)
  expect corner.a == 255 and corner.b < 60
  expect not tab.overflows_horizontally(css("html"))
}
