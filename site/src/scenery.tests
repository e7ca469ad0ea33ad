import test_tabs { BrowserTab, TestColor, css, wait }
import ./samples { stroke_of }
import ./sketch { Sketch }
import ./visitor { address_of, listener, open_page }

with test_tabs

// Opens a link whose listener is this many meters to the left, which the picture has to show.
fn open_standing_at_left(width: Int, height: Int, distance: Int) -> BrowserTab {
  tab = open_page()
  tab.resize(width, height)
  wait(100ms)
  sketch = Sketch { stroke: stroke_of([(0, 2100), (0, 0)]), seed: 1, listener: -distance * meter }
  tab.visit(address_of(sketch))
  wait(200ms)
  tab
}

// How many pixels down the screen a height is. The listener's place gives the scale.
fn row_of(tab: BrowserTab, distance: Int, height: Int) -> F64 {
  (figure, shore) = (tab.bounding_box(listener), tab.bounding_box(css(".shore")))
  scale = (shore.width / 2.0 - figure.x - figure.width / 2.0) / F64(distance)
  shore.y - F64(height) * scale
}

// In a flash, a clear sky is close to this color from 1,400 m up, and no part of a cloud is.
fn is_clear(tab: BrowserTab, x: F64, y: F64) -> Bool {
  TestColor { r, g, b, .. } = tab.color_at(css("#flash"), x, y)
  (r - 96).abs() <= 4 and (g - 93).abs() <= 4 and (b - 166).abs() <= 4
}

test "on a phone that has zoomed out, the bolt still comes out of the cloud" {
  set_time_limit(120s)
  tab = open_standing_at_left(390, 800, 4_000)
  expect not is_clear(tab, 195.0, row_of(tab, 4_000, 2_100))
}

test "on any screen and at any zoom, the cloud is where bolts begin, and the sky below is clear" {
  set_time_limit(120s)
  (width, height) = each((340, 640), (390, 900), (800, 1_200), (1_280, 600))
  distance = each(1_000, 4_500)
  tab = open_standing_at_left(width, height, distance)
  columns = List.filled_by(10, i => F64(width) * (F64(i) + 0.5) / 10.0)
  (root, below) = (row_of(tab, distance, 2_100), row_of(tab, distance, 1_400))
  for y in [1.0, root / 2.0, root] { expect columns.filter(x => is_clear(tab, x, y)) == [] }

  expect columns.all(x => is_clear(tab, x, below))
}
