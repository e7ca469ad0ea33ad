import test_tabs { BrowserTab, css, open_tab, wait }
import ./visitor { caption, drag_through, listener, open_page }

with test_tabs

fn summary(tab: BrowserTab) -> Text { tab.texts(css("h2, dd")).join(" | ") }

test "README.md's first thunder goes as it says" {
  set_time_limit(120s)
  tab = open_page()
  expect summary(tab) == "Claps and rolls | 985 m | 2.9 s | 6.7 s | 2,065"
  tab.click("Strike")
  tab.click(listener)
  for _ in 0..13 { tab.press("right") }
  tab.press("enter")
  expect summary(tab) == "A close strike | 42 m | 0.1 s | 6.4 s | 2,065" and tab.is_visible("Stop")
  tab.click("Forks")
  expect summary(tab) == "A close strike | 42 m | 0.1 s | 6.4 s | 569"
}

test "the landscape is dark, and fills the window at any size" {
  tab = open_tab("/")
  tab.resize(each(390, 1280), 800)
  wait(100ms)
  stage = tab.bounding_box(css(".stage"))
  corner = tab.color_at(css("#night"), stage.width - 2.0, stage.height - 2.0)
  expect corner.a == 255 and corner.b < 60
  expect not tab.overflows_horizontally(css("html"))
}

test "the browser's own speaker plays a thunder to its end" {
  tab = open_page()
  tab.set_frame_rate(2)
  tab.click("Strike")
  wait(10s)
  expect caption(tab)
    == "Now hear the same bolt from somewhere else, or drag from it to add a branch."
}

test "nothing is cut off or covered on a small screen" {
  tab = open_page()
  tab.resize(each(340, 390, 780, 1060), 640)
  wait(200ms)
  expect not tab.overflows_horizontally(css(".panel"))
    and not tab.overflows_horizontally(css(".toolbar"))
  expect not tab.bounding_box(css(".caption")).overlaps(tab.bounding_box(listener))
}

test "a newcomer is shown where to draw, until they have" {
  tab = open_page()
  expect tab.is_visible("Draw from here")
  drag_through(tab, [(-1900, 2000), (-1900, 0)])
  tab.click("Stop")
  expect not tab.is_visible("Draw from here")
}

test "someone who asks for less motion gets no flash of the sky" {
  tab = open_page()
  is_reduced = each(false, true)
  tab.set_reduced_motion(is_reduced)
  tab.click("Strike")
  wait(700ms)
  expect tab.is_visible(css("#flash")) != is_reduced
}

test "a visitor who presses things at random breaks nothing" {
  set_time_limit(120s)
  tab = open_page()
  tab.set_frame_rate(2)
  tab.run_random_steps(40)
}
