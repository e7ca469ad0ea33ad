import test_tabs { BrowserTab, css, wait }
import ./samples { stroke_of }
import ./sketch { Sketch }
import ./visitor {
  address_of, listener, open_at_size, opening_bolt, pixel_of, pixels_per_meter, stage,
}
import ./world { meter }

with test_tabs

const small_screens = [(375, 553), (320, 568), (800, 380)]

// Those of Strike and the ready-made bolts that someone would have to scroll to.
fn out_of_sight(tab: BrowserTab, width: Int, height: Int) -> List<Str> {
  ["Strike", "Crack", "Rumble", "Three claps", "Surprise"].filter(label => {
    box = tab.bounding_box(label)
    box.x < 0.0 or box.y < 0.0 or box.x + box.width > F64(width) or box.y + box.height > F64(height)
  })
}

test "on a small screen, the invitation is clear of the title" {
  (width, height) = each(small_screens)
  tab = open_at_size(width, height)
  title = tab.bounding_box(css("h1"))
  expect not title.overlaps(tab.bounding_box(css(".invitation text")))
  expect not title.overlaps(tab.bounding_box(css(".invitation circle")))
}

test "on a small screen, Strike and the ready-made bolts show without scrolling" {
  (width, height) = each(small_screens)
  expect out_of_sight(open_at_size(width, height), width, height) == []
}

// How many segments of the opening bolt are behind these words, or within two pixels of them.
fn segments_behind(tab: BrowserTab, selector: Str) -> Int {
  box = tab.bounding_box(css(selector))
  ((middle, ground), scale) = (pixel_of(tab, 0, 0), pixels_per_meter(tab))
  opening_bolt().segments.count(segment => {
    place = segment.from.in_meters() * scale
    box.x - 2.0 <= middle + place.x <= box.x + box.width + 2.0
      and box.y - 2.0 <= ground - place.y <= box.y + box.height + 2.0
  })
}

test "on any phone, the opening bolt is clear of the title and the invitation" {
  set_time_limit(3m)
  tab = open_at_size(320, 568, has_touch: each(false, true))
  for width in [320, 340, 375, 390, 430] {
    for height in [481, 553, 568, 600, 640, 700, 800] {
      tab.resize(width, height)
      wait(100ms)
      behind = (segments_behind(tab, "h1"), segments_behind(tab, ".invitation text"))
      expect (width, height, behind) == (width, height, (0, 0))
    }
  }
}

const all_words =
  css("h1, h2, main p, dt, dd, main text, main span:not(.sharing *), main button, main label")

// The pairs of texts that are printed over each other.
fn overlaps(tab: BrowserTab) -> List<Text> {
  (texts, boxes) = (tab.texts(all_words), tab.bounding_boxes(all_words))
  expect texts.size == boxes.size and texts.size > 20

  var pairs = List<Text>()
  for later, box in boxes {
    for earlier in 0..later {
      if box.overlaps(boxes[earlier]) { pairs.push("{texts[earlier]} and {texts[later]}") }
    }
  }

  pairs
}

// A touch screen has larger buttons. The widths and heights are on both sides of each change of
// layout.
test "on any screen, the buttons show, no words overlap, and the sky keeps its height" {
  set_time_limit(3m)
  tab = open_at_size(320, 568, has_touch: each(false, true))
  upright = [320, 360, 375, 432, 500, 767].flat_map(
    wide => [481, 553, 568, 640, 673].map(tall => (wide, tall))
  )
  sideways = [568, 667, 768, 800, 928, 1_060].flat_map(
    wide => [330, 380, 480, 545].map(tall => (wide, tall))
  )
  for (width, height) in upright + sideways {
    tab.resize(width, height)
    wait(100ms)
    expect (width, height, out_of_sight(tab, width, height), overlaps(tab))
      == (width, height, [], [])
    expect not tab.overflows_horizontally(css("html"))

    // The sky has all that the panel leaves, and never less than 17 rem.
    spare = F64(height) - tab.bounding_box(css(".panel")).height
    expect tab.bounding_box(stage).height.is_near(max(spare, 272.0), 0.5)
  }
}

// The nearest segment may be level with the rings' labels, or overhead, where the count is. A far
// listener crowds those labels, and the timeline's.
test "on a small screen, no words overlap during a strike, wherever the bolt is" {
  set_time_limit(3m)
  (width, height) = each(small_screens)
  tab = open_at_size(width, height)
  tab.set_frame_rate(4)
  level = stroke_of([(4_000, 2_100), (1_300, 0)])
  overhead = stroke_of([(-1_300, 2_100), (1_400, 2_000), (4_000, 1_900), (4_000, 0)])
  near = stroke_of([(-1_400, 2_100), (1_400, 2_000), (1_400, 0)])
  for (stroke, standing) in [(near, -900), (overhead, 0), (level, -2_000), (level, -4_500)] {
    tab.visit(address_of(Sketch { stroke, seed: 1, listener: standing * meter }))
    tab.press_in(listener, "enter")
    for _ in 0..3 {
      wait(1_100ms)
      expect (standing, overlaps(tab)) == (standing, [])
    }

    // Labels that only just miss each other still read as one word.
    rings = tab.bounding_boxes(css(".rings text")).sorted_by(box => box.x.to_int_clamped())
    expect every i in 1..rings.size { rings[i].x - rings[i - 1].x - rings[i - 1].width >= 6.0 }
  }
}
