import test_tabs { BrowserTab, css, wait }
import ./samples { stroke_of }
import ./sketch { Sketch }
import ./visitor {
  address_of, bolt_in, edge_of, listener, open_at_size, open_wide, stage, standing_at,
  storm_in_address,
}
import ./world { meter }

with test_tabs

// These pixels are in the sky and in the lake of a screen that's 390 by 800, at any zoom.
fn hold_down_from(tab: BrowserTab, left: F64) {
  tab.point_at(stage, left, 180.0)
  tab.pointer_down()
  tab.point_at(stage, left, 480.0)
}

fn draw_down_from(tab: BrowserTab, left: F64) {
  hold_down_from(tab, left)
  tab.pointer_up()
}

fn shows_every_tip(tab: BrowserTab) -> Bool {
  (scale, ground) = (175.0 / F64(edge_of(tab)), tab.bounding_box(css(".shore")).y)
  middles = bolt_in(tab).segments.map(segment => segment.middle().in_meters())
  [middles.min_by(place => place.x), middles.max_by(place => place.x)].all(tip => {
    place = tip else panic("there are no segments")
    left = 195.0 + place.x * scale
    0.0 < left < 390.0 and tab.color_at(css("#bolt"), left, ground - place.y * scale).a >= 20
  })
}

test "six bolts at a phone's edge don't leave the picture small" {
  set_time_limit(120s)
  tab = open_at_size(390, 800)
  for _ in 0..6 { draw_down_from(tab, 385.0) }
  expect edge_of(tab) > 2_000

  tab.click("Crack")
  expect edge_of(tab) == edge_of(open_at_size(390, 800, tab.address()))

  tab.back()
  wait(200ms)
  expect shows_every_tip(tab)

  for _ in 0..6 { tab.back() }
  expect edge_of(tab) == 1_400
}

// A ring's radius gives the scale, and the shore where the ground is.
fn picture(tab: BrowserTab) -> (Text?, F64) {
  (tab.attribute(css(".rings circle:first-of-type"), "r"), tab.bounding_box(css(".shore")).y)
}

// It's the same bolt each time, and only the listener's place sets the zoom.
fn visit_standing_at(tab: BrowserTab, across: Int) {
  sketch = Sketch { stroke: stroke_of([(0, 2100), (0, 0)]), seed: 1, listener: across * meter }
  tab.visit(address_of(sketch))
}

type Entrance = drawn | drawn_at_edge | ready_made | near_link | far_link | back | forward

test "however a bolt appears, and whatever the zoom was, it looks as it does in a new window" {
  set_time_limit(3m)
  tab = open_at_size(390, 800)
  tab.set_frame_rate(2)
  was_zoomed_out = each(true, false)
  for entrance in Entrance.all {
    visit_standing_at(tab, if was_zoomed_out { 4_400 } else { 100 })
    if entrance == :forward {
      visit_standing_at(tab, 2_500)
      tab.back()
    }

    // After a walk to the middle, any zoom is only left over.
    tab.point_at(stage, 200.0, 480.0)
    tab.pointer_down()
    tab.pointer_up()
    match entrance {
      :drawn => draw_down_from(tab, 250.0)
      :drawn_at_edge => draw_down_from(tab, 2.0)
      :ready_made => tab.click("Surprise")
      :near_link => visit_standing_at(tab, -200)
      :far_link => visit_standing_at(tab, -3_000)
      :back => tab.back()
      :forward => tab.forward()
    }

    fresh = open_at_size(390, 800, tab.address())
    expect picture(tab) == picture(fresh)
    expect storm_in_address(tab).extent() <= (edge_of(tab) + 1) * meter
    fresh.close()
  }
}

test "walking never zooms, and the picture never moves during a drag" {
  set_time_limit(120s)
  tab = open_at_size(390, 800)
  visit_standing_at(tab, 4_000)
  before = picture(tab)
  for key in ["left", "home", "right"] {
    tab.press_in(listener, key)
    expect picture(tab) == before
  }

  tab.point_at(stage, 100.0, 480.0)
  tab.pointer_down()
  for left in [389.0, 1.0, 195.0] {
    tab.point_at(stage, left, 480.0)
    expect picture(tab) == before
  }

  tab.pointer_up()
  hold_down_from(tab, 250.0)
  wait(1s)
  expect standing_at(tab) == 0 and picture(tab) == before
}

// The picture has to move to fit the window, so it's the drag that gives way.
test "a resize calls off a drag, and the listener stays on the screen" {
  set_time_limit(120s)
  tab = open_wide()
  visit_standing_at(tab, 2_800)
  tab.point_at(stage, 640.0, each(100.0, 600.0))
  tab.pointer_down()
  tab.point_at(stage, 650.0, 610.0)
  expect tab.count(css(".rings.in-use")) == 1

  tab.resize(390, 800)
  wait(200ms)
  expect tab.count(css(".rings.in-use")) == 0
  expect standing_at(tab) == 2_800 and edge_of(tab) == 2_800
}
