// The switch that leaves the forks out.
import test_tabs { BrowserTab, css, role, wait }
import ./hearing { checksum_of, first_sound, thunder_in }
import ./samples { fork_line, stroke_of }
import ./sketch { Sketch }
import ./visitor {
  address_of, bolt_in, drag_through, edge_of, figures, has_bolt_at, has_opening_bolt, hold_through,
  listener, open_at_size, open_wide, opening_figures, point_to, saved_sound, standing_at,
}

with test_tabs

fn has_forks(tab: BrowserTab) -> Bool { tab.is_checked(role(:switch, "Forks")) }

const bare_figures: List<Text> = ["1.34 km", "3.9 s", "6.7 s", "569"]

// In seconds, as the figures give it.
fn first_heard(file: [u8]) -> Text {
  thunder = thunder_in(file)
  (F64(min(first_sound(thunder.left), first_sound(thunder.right))) / 16_000.0).to_fixed(1)
}

test "with Forks off just the trunk is seen and heard, and turning it on brings all of it back" {
  set_time_limit(120s)
  tab = open_wide()
  (sound, wave) = (saved_sound(tab), tab.attribute(css(".wave"), "d"))
  expect has_forks(tab) and has_bolt_at(tab, -126, 798) and first_heard(sound) == "2.9"

  tab.click("Forks")
  expect tab.is_visible("Stop") and not has_forks(tab) and figures(tab) == bare_figures
  tab.click("Stop")
  expect first_heard(saved_sound(tab)) == "3.9"
  expect has_opening_bolt(tab) and not has_bolt_at(tab, -126, 798)
  expect tab.attribute(css(".bars rect:first-child"), "x") == "3.9"
  expect tab.attribute(css(".wave"), "d") != wave

  tab.click("Forks")
  expect tab.is_visible("Stop") and has_forks(tab) and figures(tab) == opening_figures
  tab.click("Stop")
  expect saved_sound(tab) == sound and has_bolt_at(tab, -126, 798)
}

test "a key flips the switch, a walk leaves it, and each flip is a step" {
  set_time_limit(120s)
  tab = open_wide()
  tab.press_in("Forks", each("space", "enter"))
  for _ in 0..10 { tab.press_in(listener, "right") }
  expect figures(tab) == ["342 m", "1.0 s", "6.3 s", "569"] and not has_forks(tab)
  tab.click("Forks")
  expect figures(tab) == ["186 m", "0.5 s", "6.3 s", "2,065"] and standing_at(tab) == 300

  tab.back()
  expect figures(tab)[3] == "569" and not has_forks(tab) and standing_at(tab) == 300
  tab.back()
  expect figures(tab) == opening_figures and has_forks(tab)
  tab.forward()
  expect figures(tab)[3] == "569" and not has_forks(tab) and tab.is_visible("Strike")
}

fn segment_count(tab: BrowserTab) -> Int {
  figures(tab)[3].replace(",", "").to_int() else panic("the count isn't a number")
}

test "with Forks off, Crack cracks all at once, and it has forks to turn on" {
  set_time_limit(120s)
  tab = open_wide()
  tab.click("Forks")
  tab.click("Crack")
  expect not has_forks(tab)
  expect tab.texts(css("hgroup *"))
    == ["A crack", "100% of its strength arrives within half a second"]
  expect figures(tab)[1] is "5.7 s" | "5.8 s" | "5.9 s" | "6.0 s"
  tab.click("Forks")
  expect segment_count(tab) > 1_500
}

test "a bolt that's drawn with Forks off has none until they're turned on" {
  set_time_limit(120s)
  tab = open_wide()
  tab.click("Forks")
  drag_through(tab, [(-2000, 2100), (-1800, -50)])
  bare = bolt_in(tab)
  expect not has_forks(tab) and segment_count(tab) == bare.trunk().size
  tab.click("Forks")
  forked = bolt_in(tab)
  expect forked.trunk() == bare.segments and segment_count(tab) > bare.segments.size + 100
}

test "a branch stays when the forks go, and they stay off when it's removed" {
  set_time_limit(120s)
  tab = open_wide(
    "/#AgAFAAEBAAAAC_1EAAAAlghmAaQGQAFKBH4C0AJYAoAAAAAFAACA6AABwTgAAIFEAAG_r2QAAAD_3QHkUQACAUsEev5wAY4"
  )

  expect figures(tab) == ["501 m", "1.5 s", "6.7 s", "2,328"] and has_forks(tab)
  tab.click("Forks")
  expect figures(tab) == ["501 m", "1.5 s", "6.7 s", "832"]
  drag_through(tab, [(-260, 543)])
  expect figures(tab) == bare_figures and not has_forks(tab)
}

test "an old link opens with its forks, and a copied one keeps them off" {
  set_time_limit(120s)
  old_link = "/#AQAAAAf9RAAA-1AJYAAACWAAAAAAAAM"
  tab = open_wide(old_link)
  expect has_forks(tab) and figures(tab) == ["486 m", "1.4 s", "7.3 s", "3,138"]
  tab.click("Forks")
  expect figures(tab) == ["679 m", "2.0 s", "7.3 s", "891"]

  tab.click("Copy link")
  code = tab.copied()?.cut('#').1 else panic("no link was copied")
  friend = open_at_size(900, 700, "/#{code}")
  expect not has_forks(friend) and figures(friend) == figures(tab)
  expect saved_sound(friend) == saved_sound(tab)
  friend.click("Forks")
  expect friend.address() == old_link
}

test "a tap flips the switch on a phone" {
  set_time_limit(120s)
  (width, height) = each((375, 553), (320, 568))
  tab = open_at_size(width, height, has_touch: true)
  tab.tap("Forks")
  expect figures(tab) == bare_figures and not has_forks(tab)
}

// A stem passes through the first of these, and a fork that no branch needs ends at the second.
const on_stem = (119, 995)
const on_other_fork = (-130, 1058)

fn has_bolt_by(tab: BrowserTab, place: (Int, Int)) -> Bool { has_bolt_at(tab, place.0, place.1) }

test "a branch from a fork keeps its stem while Forks is off, in a link too, until it's removed" {
  set_time_limit(120s)
  tab = open_wide()
  drag_through(tab, fork_line)
  (forked, sound) = (tab.address(), saved_sound(tab))
  tab.click("Stop")
  expect has_bolt_by(tab, on_stem) and has_bolt_by(tab, on_other_fork)

  tab.click("Forks")
  tab.click("Stop")
  expect has_bolt_at(tab, -900, 900) and has_bolt_by(tab, on_stem)
  expect not has_bolt_by(tab, on_other_fork)

  friend = open_at_size(900, 700, tab.address())
  expect figures(friend) == figures(tab) and saved_sound(friend) == saved_sound(tab)
  friend.click("Forks")
  expect friend.address() == forked and saved_sound(friend) == sound

  drag_through(tab, [(-900, 900)])
  expect figures(tab) == bare_figures
}

test "a fork that's left out can't be picked, and a branch from the trunk leaves Forks off" {
  set_time_limit(120s)
  tab = open_wide()
  tab.click("Forks")
  point_to(tab, -126, 798)
  expect tab.count(css(".bud")) == 0
  drag_through(tab, [(720, 600), (2500, 600)])
  [branch] = bolt_in(tab).branches else panic("there should be one branch")
  expect not has_forks(tab) and segment_count(tab) == 569 + branch.segments.size
  tab.click("Forks")
  expect segment_count(tab) == 2_065 + branch.segments.size

  tab.click("Forks")
  drag_through(tab, fork_line)
  expect bolt_in(tab).branches == [] and not has_forks(tab)
}

test "a flip calls off a drag, so no branch is left on a fork that has gone" {
  set_time_limit(120s)
  tab = open_wide()
  is_walking = each(false, true)
  if is_walking { hold_through(tab, [(1500, -100)]) } else { hold_through(tab, fork_line) }
  tab.press_in("Forks", "space")
  tab.pointer_up()
  expect figures(tab) == bare_figures and standing_at(tab) == -700 and tab.is_visible("Stop")
  tab.back()
  expect figures(tab) == opening_figures
}

test "each flip fits the picture afresh, and keeps the listener on it" {
  set_time_limit(120s)
  sketch = Sketch { stroke: stroke_of([(1400, 2100), (1400, 0)]), seed: 1, listener: -70_000 }
  tab = open_at_size(390, 800, address_of(sketch))
  forked = edge_of(tab)
  tab.click("Forks")
  expect edge_of(tab) < forked - 200
  expect edge_of(tab) == edge_of(open_at_size(390, 800, tab.address()))
  tab.click("Forks")
  expect edge_of(tab) == forked

  tab.press_in(listener, "home")
  tab.click("Forks")
  expect standing_at(tab) == -forked and edge_of(tab) >= forked - 1
}

// The opening storm's link with Forks off, but for the two letters that have its version.
const after_version = "AFAAABAAAAC_1EAAAAlghmAaQGQAFKBH4C0AJYAoAAAAAF"

test "with Forks off, the opening storm has the link and the file that it always has" {
  set_time_limit(120s)
  tab = open_wide()
  tab.click("Forks")
  expect tab.address() == "/#Aw{after_version}"
  expect checksum_of(saved_sound(open_wide(tab.address()))) == "8087bbe8041a9d96"
}

test "that link is broken if its version says that it has branches, or is unknown" {
  set_time_limit(120s)
  tab = open_wide("/#{each("Ag", "BA")}{after_version}")
  expect tab.has_text(css(".toast"), "That link has no bolt in it.")
  expect figures(tab) == opening_figures and has_forks(tab)
}
