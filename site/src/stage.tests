import test_tabs { BrowserTab, css, wait }
import ./visitor { listener, open_at_size, reach_of, stage, standing_at, storm_in_address }

with test_tabs

// These pixels are in the sky and in the lake of a screen that's 390 by 800, at any zoom.
fn hold_down_from(tab: BrowserTab, left: F64) {
  tab.point_at(stage, left, 180.0)
  tab.pointer_down()
  tab.point_at(stage, left, 480.0)
}

fn draw_down_from(tab: BrowserTab, left: F64) {
  hold_down_from(tab, left)
  tab.pointer_up()
}

fn shows_every_tip(tab: BrowserTab) -> Bool {
  (scale, ground) = (175.0 / F64(reach_of(tab)), tab.bounding_box(css(".shore")).y)
  middles = storm_in_address(tab).bolt.segments.map(segment => segment.middle().in_meters())
  [middles.min_by(place => place.x), middles.max_by(place => place.x)].all(tip => {
    place = tip else panic("there are no segments")
    left = 195.0 + place.x * scale
    0.0 < left < 390.0 and tab.color_at(css("#bolt"), left, ground - place.y * scale).a >= 20
  })
}

test "six bolts at a phone's edge don't leave the picture small" {
  set_time_limit(120s)
  tab = open_at_size(390, 800)
  for _ in 0..6 { draw_down_from(tab, 385.0) }
  expect reach_of(tab) > 2_000

  tab.click("Crack")
  expect reach_of(tab) == reach_of(open_at_size(390, 800, tab.address()))

  tab.back()
  wait(200ms)
  expect shows_every_tip(tab)

  for _ in 0..6 { tab.back() }
  expect reach_of(tab) == 1_400
}
