// Drags from the bolt that come back to where they began.
import test_tabs { BrowserTab, css }
import ./visitor { bolt_in, caption, drag_through, figures, open_wide, opening_figures }

with test_tabs

fn trips(count: Int) -> List<(Int, Int)> {
  List.filled_by(2 * count + 1, i => (720 + 115 * (i % 2), 600))
}

test "a small loop changes nothing, doesn't strike, is no step, and says why" {
  set_time_limit(120s)
  tab = open_wide()
  tab.click("Forks")
  tab.click("Forks")
  tab.click("Stop")
  before = tab.address()
  drag_through(
    tab,
    each(trips(1), [(720, 600), (800, 660), (840, 600), (800, 540), (720, 600)], trips(60)),
  )

  expect figures(tab) == opening_figures and tab.address() == before and tab.is_visible("Strike")
  expect caption(tab) == "That branch would be too short to see. Drag farther from the bolt."
  tab.back()
  expect figures(tab)[3] == "569"
}

test "a branch that gets 100 m away is added, even if it comes back, and a click removes it" {
  set_time_limit(120s)
  tab = open_wide()
  hand: List<(Int, Int)> = each([(720, 600), (1020, 600), (720, 600)], [(720, 600), (880, 600)])
  drag_through(tab, hand)
  expect figures(tab) != opening_figures and tab.is_visible("Stop")
  drag_through(tab, [hand[1]])
  expect figures(tab) == opening_figures
}

test "a link that was sent with a small loop opens as it did, and can take another branch" {
  set_time_limit(120s)
  code = "AgAFAAEBAAAAC_1EAAAAlghmAaQGQAFKBH4C0AJYAoAAAAAFAAEZQAAA6mAAARlXAADoLGQAAAGh3QHkUQADAtA"
    + "CUgNEAlYC0QJW"
  tab = open_wide("/#{code}")
  expect figures(tab) == ["985 m", "2.9 s", "6.7 s", "2,066"]
  drag_through(tab, [(330, 1150), (-400, 400)])
  expect bolt_in(tab).branches.size == 2
}
