import test_tabs { BoundingBox, BrowserTab, css, wait }
import ./visitor { listener, open_at_size, open_wide, standing_at }

with test_tabs

const caption_words = css(".caption")
const you = css(".listener span")

// How many pixels of this part of the lake have the bolt's reflection, in every `stride`th column.
// Its strips are two pixels high and three apart, so every other row is enough.
fn reflected_in(tab: BrowserTab, box: BoundingBox, stride: Int = 1) -> Int {
  canvas = tab.bounding_box(css("#bolt"))
  var count = 0
  for down in 0..box.height.to_int_clamped() by 2 {
    for column in 0..box.width.to_int_clamped() / stride {
      (x, y) = (box.x - canvas.x + F64(column * stride), box.y - canvas.y + F64(down))
      if tab.color_at(css("#bolt"), x, y).a > 0 { count += 1 }
    }
  }

  count
}

test "on a phone, the opening bolt's reflection isn't behind the caption" {
  set_time_limit(120s)
  tab = open_at_size(375, 553)
  words = tab.bounding_box(caption_words)
  expect reflected_in(tab, words, stride: 3) == 0
  expect reflected_in(tab, BoundingBox { x: 220.0, y: words.y - 20.0, width: 40.0, height: 12.0 })
    > 20
}

test "beside the opening bolt's foot, its reflection isn't behind \"you\"" {
  set_time_limit(120s)
  tab = open_wide()
  for _ in 0..13 { tab.press_in(listener, "right") }
  wait(100ms)
  words = tab.bounding_box(you)
  expect standing_at(tab) == 600 and reflected_in(tab, words) == 0

  // The reflection comes back once the word has moved on.
  for _ in 0..5 { tab.press_in(listener, "left") }
  wait(100ms)
  expect reflected_in(tab, words) > 20
}
