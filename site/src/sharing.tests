import test_tabs { css, wait }
import ./hearing { checksum_of, thunder_of }
import ./samples { stroke_of }
import ./sketch { Sketch }
import ./storm { Storm }
import ./visitor {
  address_of, caption, drag_through, figures, has_bolt_at, has_opening_bolt, listener, open_page,
  open_wide, saved_sound, standing_at,
}

with test_tabs

test "a copied link opens the same bolt, heard from the same place" {
  set_time_limit(120s)
  tab = open_page()
  drag_through(tab, [(-2000, 2100), (-1500, 1400), (-1800, -50)])
  tab.press_in(listener, "right")
  tab.click("Copy link")
  link = tab.copied() else panic("nothing was copied")
  expect link.starts_with("http") and tab.has_text(css(".toast"), "The link is copied.")

  friend = open_page("/#{link.cut('#').1 else ""}")
  expect has_bolt_at(friend, -1500, 1400) and standing_at(friend) == -600
  expect figures(friend) == figures(tab)
  expect friend.attribute(css(".wave"), "d") == tab.attribute(css(".wave"), "d")
  expect caption(friend) == "Turn your sound on, and press Strike to hear this bolt."
}

test "a link that begins with a level run at 2.4 km opens as it did when it was sent" {
  set_time_limit(120s)
  tab = open_page("/#AQAAAAf9RAAA-1AJYAAACWAAAAAAAAM")
  expect has_bolt_at(tab, -1200, 2400) and has_bolt_at(tab, 0, 2400)
  expect figures(tab) == ["486 m", "1.4 s", "7.3 s", "3,138"]
  expect tab.texts(css("h2")) == ["Claps and rolls"]
}

test "a reload keeps the storm, and a page that's untouched keeps its plain address" {
  set_time_limit(120s)
  tab = open_page()
  wait(1s)
  expect tab.address() == "/"
  tab.click("Surprise")
  wait(700ms)
  expect tab.is_visible("Stop")
  before = figures(tab)
  tab.reload()
  wait(200ms)
  expect figures(tab) == before
}

test "a broken link says so, and leaves the opening bolt" {
  tab = open_page("/#AQAAAAf7UAAA_tQINAH0")
  expect tab.has_text(css(".toast"), "That link has no bolt in it.") and has_opening_bolt(tab)
}

test "a reload straight after drawing keeps the bolt" {
  set_time_limit(120s)
  tab = open_page()
  drag_through(tab, [(-2000, 2100), (-1500, 1400), (-1800, -50)])
  tab.reload()
  wait(200ms)
  expect has_bolt_at(tab, -1500, 1400)
}

test "a broken link doesn't cost someone their bolt at the next reload" {
  set_time_limit(120s)
  tab = open_page()
  drag_through(tab, [(-2000, 2100), (-1500, 1400), (-1800, -50)])
  wait(1s)
  tab.visit("/#AQAA")
  wait(1s)
  tab.reload()
  wait(200ms)
  expect has_bolt_at(tab, -1500, 1400)
}

test "Back from a link brings back the opening bolt, and Forward the link's" {
  set_time_limit(120s)
  tab = open_page()
  tab.visit("/#AQAAAAf7UAAA_tQINAH0A4QBwgAAAAM")
  wait(1s)
  tab.back()
  wait(1s)
  expect has_opening_bolt(tab) and standing_at(tab) == -700
  tab.forward()
  wait(1s)
  expect not has_opening_bolt(tab) and standing_at(tab) == -1200
}

test "a link from a wide screen fits a phone" {
  tab = open_page()
  tab.resize(390, 800)
  wait(100ms)
  wide = Sketch { stroke: stroke_of([(4000, 2100), (4000, 0)]), seed: 1, listener: -400_000 }
  tab.visit(address_of(wide))
  wait(200ms)
  figure = tab.bounding_box(listener)
  expect standing_at(tab) == -4000

  // The outermost fork is 20 pixels from the right edge, which is 175 from the middle.
  outermost = wide.storm().bolt.segments.map(segment => segment.to.x).max() else 0
  expect (figure.x + figure.width / 2.0).is_near(195.0 - 175.0 * 400_000.0 / F64(outermost), 1.0)
}

test "the saved sound is for where the listener stands now, even just after a step" {
  set_time_limit(120s)
  tab = open_page()
  tab.press_in(listener, "left")
  tab.click("Save sound")
  wait(500ms)
  [file] = tab.downloads() else panic("there should be one file")
  expected = wav.encode(thunder_of(Storm(visitor.opening_bolt(), -80_000)))
  expect file.name == "thunder.wav" and file.body == expected
  expect tab.has_text(css(".toast"), "comes after {visitor.first_delay(-800).to_fixed(1)} s.")
}

const close_link = "AQAAAAsCWAAAAJYIZgGkBkABSgR-AtACWAKAAAAABQ"

// This is 222 m from the trunk, where the bang is fading.
const fading_link = "AQAAAAsBpAAAAJYIZgGkBkABSgR-AtACWAKAAAAABQ"

// This is turned up for its bang, and turned down where it would be flattened.
const scribble_link = "AQAAAAH9RAAA_HwINPx8Alj-DAJY_HwCWP4MAlj8fAJY_gwCWPx8Alj-DAJY_HwCWP4MAlj8fAJY"
  + "_gwCWPx8Alj-DAJY_HwCWP4MAlj8fAJY_gwCWPx8Alj-DAJY_HwCWAAW"

// Retuning the sound changes the checksums.
test "a link whose thunder is turned up or down saves the file that it always has" {
  set_time_limit(120s)
  (sent, shown, size, checksum) = each(
    (close_link, "A close strike | 42 m | 0.1 s | 6.4 s | 2,065", 457_416, "83a7ea07cb2e522e"),
    (fading_link, "A rumble | 88 m | 0.3 s | 6.3 s | 2,065", 451_860, "df15afd689077860"),
    (scribble_link, "A crack | 147 m | 0.4 s | 6.1 s | 5,025", 441_224, "ea8b19a86b74ae92"),
  )

  tab = open_wide("/#{sent}")
  expect tab.texts(css("h2, dd")).join(" | ") == shown
  file = saved_sound(tab)
  expect file.size == size and checksum_of(file) == checksum
}
