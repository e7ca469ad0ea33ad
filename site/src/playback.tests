import test_tabs { BrowserTab, becomes_true, css, wait }
import ./link { sketch_in }
import ./samples { stroke_of }
import ./sketch { Sketch }
import ./thunder { Thunder }
import ./voices { Voices }
import ./wav
import ./visitor {
  address_of, caption, drag_through, figures, first_delay, has_bolt_at, hold_through, listener,
  open_page, point_to_second, standing_at, timeline,
}

// `begins` is the first sample that isn't silent.
data Played { begins: Int, start: Int, checksum: Int }

fn checksum_of(thunder: Thunder) -> Int { thunder.left.sum(sample => Int(sample).abs()) }

shared type FakeSpeaker {
  played: List<Played> = [],
  sounding: Int = 0,
  level: F64 = 1.0,
  is_allowed: Bool = true,
  lag_seconds: F64 = 0.0,
}

FakeSpeaker is Speaker {
  fn wake(self) {}
  fn lag(self) -> F64 { @lag_seconds }
  fn catch_up(self, due: Size) {}
  fn hush(edit self) { @sounding = 0 }
  fn set_volume(edit self, level: F64) { @level = level }

  fn play(edit self, thunder: Thunder, start: Size) -> Bool {
    if not @is_allowed { return false }

    begins = thunder.left.find_where(sample => sample != 0) else -1
    @played.push(Played { begins, start, checksum: checksum_of(thunder) })
    @sounding += 1
    true
  }
}

with test_tabs, Speaker = FakeSpeaker {}

test "nothing plays until it's asked for" {
  tab = open_page()
  wait(3s)
  expect Speaker.played.is_empty()
  tab.click("Strike")
  wait(1s)
  expect Speaker.played.size == 1
}

fn begins_after(played: Played, seconds: F64) -> Bool {
  played.start == 0 and (F64(played.begins) / 16_000.0).is_near(seconds, 0.001)
}

test "the sound is silent until the nearest segment is due, wherever the listener stands" {
  set_time_limit(120s)
  tab = open_page()
  tab.click("Strike")
  wait(1s)
  drag_through(tab, [(2200, -100)])
  wait(1s)
  [here, there] = Speaker.played else panic("two thunders should have played")
  expect begins_after(here, first_delay(-700))
  expect begins_after(there, first_delay(standing_at(tab)))
  expect Speaker.sounding == 1
}

test "a step changes the sound, and stepping back restores it" {
  set_time_limit(120s)
  tab = open_page()
  for key in ["right", "shift+left", "shift+right"] {
    tab.press_in(listener, key)
    tab.press("enter")
    wait(1s)
  }

  [first, second, third] = Speaker.played else panic("three thunders should have played")
  expect first != second and first == third
}

test "a strike counts, then rolls, and then ends by itself" {
  set_time_limit(120s)
  tab = open_page()
  tab.click("Strike")
  wait(Duration.from_ms((first_delay(-700) * 1000.0).to_int_clamped() + 400))
  expect caption(tab) == "Count the seconds. The sound is on its way."
  wait(500ms)
  expect caption(tab) == "Each part glows as its sound reaches you."
  expect becomes_true(6s, () => tab.is_visible("Strike"))
  expect caption(tab)
    == "Now hear the same bolt from somewhere else, or drag from it to add a branch."
  expect Speaker.played.size == 1
}

test "Stop, Escape and moving each silence the thunder" {
  set_time_limit(120s)
  tab = open_page()
  tab.click("Strike")
  wait(1s)
  expect Speaker.sounding == 1
  match each("stop", "escape", "key", "drag") {
    "stop" => tab.click("Stop")
    "escape" => tab.press("escape")
    "key" => tab.press_in(listener, "left")
    else => hold_through(tab, [(1500, -100)])
  }

  wait(1s)
  expect Speaker.sounding == 0 and tab.is_visible("Strike")
}

test "of two bolts drawn in a hurry, only the second is heard" {
  set_time_limit(120s)
  tab = open_page()
  drag_through(tab, [(2500, 2100), (2500, 0)])
  wait(200ms)
  drag_through(tab, [(-700, 2100), (-700, 0)])
  wait(2s)
  [played] = Speaker.played else panic("one thunder should have played")
  expect played.begins < 400
}

test "a tab that was hidden catches up with its sound" {
  tab = open_page()
  tab.click("Strike")
  wait(1s)
  tab.hide()
  wait(20s)
  tab.show()
  wait(300ms)
  expect tab.is_visible("Strike") and Speaker.played.size == 1
}

test "sound that's allowed late joins in step" with Speaker = FakeSpeaker { is_allowed: false } {
  set_time_limit(120s)
  tab = open_page()
  tab.click("Strike")
  wait(2600ms)
  Speaker.is_allowed = true
  wait(1s)
  expect Speaker.played.size == 1 and 30_000 < Speaker.played[0].start < 35_000
}

test "a browser that allows no sound is reported" with Speaker = FakeSpeaker { is_allowed: false } {
  tab = open_page()
  tab.set_frame_rate(2)
  tab.click("Strike")
  wait(10s)
  expect caption(tab) == "This browser didn't let the thunder sound. Try Strike."
}

test "a browser that has since played a sound isn't blamed" {
  set_time_limit(120s)
  tab = open_page()
  tab.set_frame_rate(2)
  Speaker.is_allowed = false
  tab.click("Strike")
  wait(10s)
  Speaker.is_allowed = true
  tab.click("Strike")
  wait(4s)
  tab.click("Stop")
  expect Speaker.played.size == 1
  expect caption(tab)
    == "Now hear the same bolt from somewhere else, or drag from it to add a branch."
}

test "a link that's opened after a thunder says how to hear its bolt" {
  set_time_limit(120s)
  tab = open_page()
  tab.set_frame_rate(2)
  tab.click("Strike")
  wait(10s)
  make_change(tab, :link)
  expect caption(tab) == "Turn your sound on, and press Strike to hear this bolt."
}

type Episode = blocked | heard | stopped | linked

// Every episode is followed by every other, and by itself.
test "the caption blames the browser, or offers a link's bolt, just while that's called for" {
  set_time_limit(3m)
  tab = open_page()
  tab.set_frame_rate(1)
  first = each(Episode.all)
  var was_blocked = false, is_link_unheard = false
  for turn, episode in Episode.all.flat_map(next => [first, next]) {
    Speaker.is_allowed = episode != :blocked
    match episode {
      :blocked | :heard => {
        tab.click("Strike")
        wait(12s)
        (was_blocked, is_link_unheard) = (episode == :blocked, false)
      }
      :stopped => {
        tab.click("Strike")
        wait(4s)
        tab.click("Stop")
        was_blocked = false
      }
      :linked => {
        sent = Sketch { stroke: stroke_of([(900, 2100), (1200, 0)]), seed: u32(turn), listener: 0 }
        tab.visit(address_of(sent))
        is_link_unheard = true
      }
    }

    expect caption(tab).contains("didn't let the thunder sound") == was_blocked
    expect caption(tab).contains("to hear this bolt") == (is_link_unheard and not was_blocked)
  }
}

test "the picture waits for slow headphones" with Speaker = FakeSpeaker { lag_seconds: 0.5 } {
  tab = open_page()
  tab.click("Strike")
  wait(Duration.from_ms((first_delay(-700) * 1000.0).to_int_clamped() + 900))
  expect caption(tab) == "Count the seconds. The sound is on its way."
  wait(500ms)
  expect caption(tab) == "Each part glows as its sound reaches you."
  expect begins_after(Speaker.played[0], first_delay(-700))
}

test "the volume follows its slider" {
  tab = open_page()
  tab.type("Volume", "50")
  expect Speaker.level == 0.25
}

// `tab.click` would click the timeline's middle, wherever the pointer was.
fn click_at_second(tab: BrowserTab, second: F64) {
  point_to_second(tab, second)
  tab.pointer_down()
  tab.pointer_up()
}

test "a click on the timeline plays from that moment" {
  tab = open_page()
  second = each(4, 6)
  click_at_second(tab, F64(second))
  wait(300ms)
  [played] = Speaker.played else panic("one thunder should have played")
  expect (played.start - second * 16_000).abs() < 300
}

test "a click on the timeline after the thunder has died away doesn't blame the browser" {
  tab = open_page()
  click_at_second(tab, 7.9)
  wait(500ms)
  tab.hover("Strike")
  expect caption(tab)
    == "Now hear the same bolt from somewhere else, or drag from it to add a branch."
}

type Change = step | walk | abandoned_walk | draw | ready_made | link

fn make_change(tab: BrowserTab, change: Change) {
  match change {
    :step => tab.press_in(listener, "right")
    :walk => drag_through(tab, [(1500, -100)])
    :abandoned_walk => {
      hold_through(tab, [(-1500, -100)])
      wait(200ms)
      tab.press("escape")
      tab.pointer_up()
    }
    :draw => drag_through(tab, [(-2000, 2100), (-1800, -50)])
    :ready_made => tab.click("Rumble")
    :link => {
      sent = Sketch { stroke: stroke_of([(900, 2100), (1200, 0)]), seed: 5, listener: 30_000 }
      tab.visit(address_of(sent))
    }
  }
}

// The change comes 85 ms after a step, while a worker is still making the thunder for that step.
test "after any change, the sound, the file and the picture are those of the storm in the link" {
  set_time_limit(120s)
  tab = open_page()
  tab.press_in(listener, "left")
  wait(85ms)
  make_change(tab, each(Change.all))
  wait(100ms)
  tab.press_in(listener, "enter")
  wait(700ms)
  tab.click("Stop")
  tab.click("Save sound")
  tab.click("Copy link")

  linked = sketch_in(tab.copied()?.cut('#').1 else "") else panic("the link was refused")
  storm = linked.storm()
  thunder = Thunder.of(storm, Voices())
  expect Speaker.played.map(played => played.checksum) == [checksum_of(thunder)]
  expect tab.downloads().map(file => file.body) == [wav.encode(thunder)]
  expect standing_at(tab) * 100 == linked.listener
  expect figures(tab).last() == storm.bolt.segments.size.with_commas()

  wait(100ms)
  tip = storm.bolt.segments[storm.bolt.segments.size / 2].to
  expect has_bolt_at(tab, tip.x / 100, tip.y / 100)
}
