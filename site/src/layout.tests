import test_tabs { BrowserTab, css }
import ./visitor { open_at_size }

with test_tabs

const small_screens = [(375, 553), (320, 568), (800, 380)]

// Those of Strike and the ready-made bolts that someone would have to scroll to.
fn out_of_sight(tab: BrowserTab, width: Int, height: Int) -> List<Str> {
  ["Strike", "Crack", "Rumble", "Three claps", "Surprise"].filter(label => {
    box = tab.bounding_box(label)
    box.x < 0.0 or box.y < 0.0 or box.x + box.width > F64(width) or box.y + box.height > F64(height)
  })
}

test "on a small screen, the invitation is clear of the title" {
  (width, height) = each(small_screens)
  tab = open_at_size(width, height)
  title = tab.bounding_box(css("h1"))
  expect not title.overlaps(tab.bounding_box(css(".invitation text")))
  expect not title.overlaps(tab.bounding_box(css(".invitation circle")))
}

test "on a small screen, Strike and the ready-made bolts show without scrolling" {
  (width, height) = each(small_screens)
  expect out_of_sight(open_at_size(width, height), width, height) == []
}
