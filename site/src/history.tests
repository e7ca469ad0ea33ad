import test_tabs { BrowserTab, css, wait }
import ./visitor { drag_through, has_bolt_at, has_opening_bolt, listener, open_page, standing_at }

with test_tabs

const bent_line = [(-2000, 2100), (-1500, 1400), (-1800, -50)]
const opening_figures: List<Text> = ["985 m", "2.9 s", "6.7 s", "2,065"]

fn saved_sound(tab: BrowserTab) -> List<u8> {
  earlier = tab.downloads().size
  tab.click("Save sound")
  wait(500ms)
  tab.downloads()[earlier].body
}

test "Back brings back a drawn bolt that Crack replaced, and Forward returns" {
  set_time_limit(120s)
  tab = open_page()
  drag_through(tab, bent_line)
  for _ in 0..12 { tab.press_in(listener, "right") }
  sound = saved_sound(tab)
  tab.click("Crack")
  crack = (tab.address(), tab.texts(css("dd")))

  tab.back()
  wait(1s)
  expect has_bolt_at(tab, -1500, 1400) and standing_at(tab) == 500 and tab.is_visible("Strike")
  expect saved_sound(tab) == sound

  tab.back()
  expect tab.texts(css("dd")) == opening_figures

  tab.forward()
  tab.forward()
  expect (tab.address(), tab.texts(css("dd"))) == crack
}

test "walking, striking, copying the link and a tap add no step" {
  set_time_limit(120s)
  tab = open_page()
  drag_through(tab, bent_line)
  for walk in 0..5 {
    tab.press_in(listener, "right")
    drag_through(tab, [(1500, -100), (300 * walk, -100)])
  }

  tab.click("Stop")
  tab.click("Strike")
  tab.click("Copy link")
  drag_through(tab, [(2000, 1500)])
  tab.back()
  wait(200ms)
  expect has_opening_bolt(tab) and tab.texts(css("dd")) == opening_figures
}
