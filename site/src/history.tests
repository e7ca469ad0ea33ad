import random
import test_tabs { BrowserTab, css, wait }
import ./samples { stroke_of }
import ./sketch { Sketch }
import ./storm { Storm }
import ./visitor {
  address_of, bolt_in, drag_through, figures, has_bolt_at, has_opening_bolt, hold_through, listener,
  open_page, opening_figures, saved_sound, standing_at, storm_in_address,
}

with test_tabs

const bent_line = [(-2000, 2100), (-1500, 1400), (-1800, -50)]

test "Back brings back a drawn bolt that Crack replaced, and Forward returns" {
  set_time_limit(120s)
  tab = open_page()
  drag_through(tab, bent_line)
  for _ in 0..12 { tab.press_in(listener, "right") }
  sound = saved_sound(tab)
  tab.click("Crack")
  crack = (tab.address(), figures(tab))

  tab.back()
  wait(1s)
  expect has_bolt_at(tab, -1500, 1400) and standing_at(tab) == 500 and tab.is_visible("Strike")
  expect saved_sound(tab) == sound

  tab.back()
  expect figures(tab) == opening_figures

  tab.forward()
  tab.forward()
  expect (tab.address(), figures(tab)) == crack
}

test "walking, striking, copying the link and a tap add no step" {
  set_time_limit(120s)
  tab = open_page()
  drag_through(tab, bent_line)
  for walk in 0..5 {
    tab.press_in(listener, "right")
    drag_through(tab, [(1500, -100), (300 * walk, -100)])
  }

  tab.click("Stop")
  tab.click("Strike")
  tab.click("Copy link")
  drag_through(tab, [(2000, 1500)])
  tab.back()
  wait(200ms)
  expect has_opening_bolt(tab) and figures(tab) == opening_figures
}

// The number of segments and the listener's place tell the storms of a test apart. The switch has
// to agree with them.
fn is_showing(tab: BrowserTab, storm: Storm) -> Bool {
  figures(tab).last() == storm.bolt.segments.size.with_commas()
    and standing_at(tab) * 100 == storm.listener
    and tab.is_checked("Forks") == not storm.bolt.forks().is_empty()
}

// The browser itself adds a step for any address that's pasted, even a broken one.
table Move          | adds_step: Bool {
  draw              | true
  ready_made        | true
  ready_made_by_key | true
  flip              | true
  link              | true
  broken_link       | true
  step              | false
  walk              | false
  strike            | false
  copy_link         | false
  tap               | false
  called_off        | false
  reload            | false
}

fn make(tab: BrowserTab, move: Move, turn: Int) {
  match move {
    :draw => drag_through(tab, [(-2000, 2100), (-1800, -50)])
    :ready_made => tab.click("Surprise")
    :ready_made_by_key => tab.press_in("Rumble", "enter")
    :flip => tab.click("Forks")
    :link => {
      sent = Sketch { stroke: stroke_of([(900, 2100), (1200, 0)]), seed: u32(turn), listener: 0 }
      tab.visit(address_of(sent))
      expect is_showing(tab, sent.storm())
    }
    :broken_link => tab.visit("/#AQ{turn}")
    :step => tab.press_in(listener, "right")
    :walk => drag_through(tab, [(1500, -100), (50 * turn, -100)])
    :strike => tab.press_in(listener, "enter")
    :copy_link => tab.click("Copy link")
    :tap => drag_through(tab, [(2000, 1500)])
    :called_off => {
      hold_through(tab, bent_line)
      tab.press("escape")
      tab.pointer_up()
    }
    :reload => {
      tab.reload()
      wait(1s)
    }
  }
}

// Each run makes every move twice, in another order, with Back and Forward among them.
test "whatever a visitor does, the history is their bolts, and the address opens the page's storm" {
  set_time_limit(3m)
  tab = open_page()
  tab.set_frame_rate(1)
  var rng = random.new(each(1, 2, 3)), moves = Move.all.list() + Move.all
  rng.shuffle(edit moves)

  var storms: List<Storm> = [storm_in_address(tab)], at = 0
  for turn, move in moves {
    make(tab, move, turn)
    if move.adds_step {
      storms.truncate(at + 1)
      storms.push(storm_in_address(tab))
      at += 1
    } else {
      expect bolt_in(tab) == storms[at].bolt
      storms[at] = storm_in_address(tab)
    }

    expect is_showing(tab, storms[at])
    if rng.below(2) == 0 { continue }

    // Back for up to two steps, and then Forward for any number of those that are ahead.
    behind = rng.below(min(at, 2) + 1)
    for direction in List.filled(behind, -1)
        + List.filled(rng.below(storms.size - at + behind), 1) {
      if direction < 0 { tab.back() } else { tab.forward() }
      at += direction
      expect storm_in_address(tab) == storms[at] and is_showing(tab, storms[at])
    }
  }

  for storm in reverse storms[..at] {
    tab.back()
    expect storm_in_address(tab) == storm and is_showing(tab, storm)
  }
}

type Activity = resting | striking | drawing | walking

// A broken link leaves two steps that have the same storm, and so the same address.
test "Back and Forward stop a strike and call off a drag, and start nothing" {
  set_time_limit(3m)
  tab = open_page()
  tab.set_frame_rate(1)
  make(tab, :step, 0)
  earlier = storm_in_address(tab)
  make(tab, each(Move.draw, :broken_link), 0)
  later = storm_in_address(tab)
  for activity in Activity.all {
    for is_back in [true, false] {
      match activity {
        :resting => {}
        :striking => tab.click("Strike")
        :drawing => hold_through(tab, bent_line)
        :walking => hold_through(tab, [(1500, -100), (1000, -100)])
      }

      if is_back { tab.back() } else { tab.forward() }
      expect tab.count(css(".rings.in-use")) == 0
      if activity is :drawing | :walking { tab.pointer_up() }

      wait(1s)
      storm = if is_back { earlier } else { later }
      expect tab.is_visible("Strike") and is_showing(tab, storm) and storm_in_address(tab) == storm
    }
  }
}

test "Back shows the opening storm to someone who came by a broken link" {
  set_time_limit(120s)
  tab = open_page("/#AQAA")
  tab.click("Crack")
  tab.back()
  expect figures(tab) == opening_figures
}

// site/test/history.mjs holds one for long enough to meet the router's limit.
test "a key that's held down doesn't cost a bolt its place" {
  set_time_limit(120s)
  tab = open_page()
  tab.set_frame_rate(1)
  tab.click("Crack")
  tab.focus(listener)
  tab.key_down("right")
  for _ in 1..15 { tab.key_repeat("right") }
  is_still_held = each(true, false)
  if is_still_held {
    tab.click(each("Rumble", "Forks"))
    tab.back()
  } else {
    tab.key_up("right")
    tab.back()
    expect figures(tab) == opening_figures
    tab.forward()
  }

  expect standing_at(tab) == 500
}
