// What a visitor does and sees, for the page tests. Places are in meters.
import test_tabs { BrowserTab, TestColor, css, open_blank_tab, open_tab, wait }
import ./bolt { Bolt }
import ./link { code_for, sketch_in }
import ./samples { branched, place, stroke_of }
import ./sketch { Sketch }
import ./storm { Storm }
import ./stroke { Stroke }

pub const stage = css(".stage")

// Few frames keep the tests quick.
pub fn open_page(address: Str = "/") -> BrowserTab {
  tab = open_tab(address)
  tab.set_frame_rate(10)
  wait(200ms)
  tab
}

pub fn open_at_size(
  width: Int,
  height: Int,
  address: Str = "/",
  has_touch: Bool = false,
) -> BrowserTab {
  tab = open_blank_tab()
  if has_touch { tab.add_touch_screen() }
  tab.resize(width, height)
  tab.set_frame_rate(10)
  tab.visit(address)
  wait(200ms)
  tab
}

// A laptop's window.
pub fn open_wide(address: Str = "/", has_touch: Bool = false) -> BrowserTab {
  open_at_size(1_280, 800, address, has_touch: has_touch)
}

// Unless it has zoomed out, the stage has 2,560 meters of sky above 76 pixels of lake, and 1,400
// meters to each side inside a margin of 20 pixels.
pub fn pixels_per_meter(tab: BrowserTab) -> F64 {
  box = tab.bounding_box(stage)
  min((box.height - 76.0) / 2_560.0, (box.width / 2.0 - 20.0) / 1_400.0)
}

// The sky gets 60% of any height that's to spare.
pub fn pixel_of(tab: BrowserTab, x: Int, y: Int) -> (F64, F64) {
  (box, scale) = (tab.bounding_box(stage), pixels_per_meter(tab))
  spare = box.height - 76.0 - 2_560.0 * scale
  (box.width / 2.0 + F64(x) * scale, 0.6 * spare + F64(2_560 - y) * scale)
}

pub fn point_to(tab: BrowserTab, x: Int, y: Int) {
  (left, top) = pixel_of(tab, x, y)
  tab.point_at(stage, left, top)
}

// Presses at the first place and drags through the rest, without letting go.
pub fn hold_through(tab: BrowserTab, places: [(Int, Int)]) {
  for i, (x, y) in places {
    point_to(tab, x, y)
    if i == 0 { tab.pointer_down() }
  }
}

pub fn drag_through(tab: BrowserTab, places: [(Int, Int)]) {
  hold_through(tab, places)
  tab.pointer_up()
}

pub fn click_at(tab: BrowserTab, place: (Int, Int)) { drag_through(tab, [place]) }

pub fn touch_through(tab: BrowserTab, places: [(Int, Int)]) {
  for i, (x, y) in places {
    (left, top) = pixel_of(tab, x, y)
    if i == 0 { tab.finger_down(stage, left, top) } else { tab.finger_move(stage, left, top) }
  }

  tab.finger_up()
}

pub fn caption(tab: BrowserTab) -> Text { tab.texts(css(".caption")).join("") }

pub fn saved_sound(tab: BrowserTab) -> List<u8> {
  earlier = tab.downloads().size
  tab.click("Save sound")
  wait(500ms)
  tab.downloads()[earlier].body
}

// Nearest, First heard, Last heard and Segments.
pub fn figures(tab: BrowserTab) -> List<Text> { tab.texts(css("dd")) }

pub const opening_figures: List<Text> = ["985 m", "2.9 s", "6.7 s", "2,065"]

// The most solid of the bolt's pixels at and beside a place.
pub fn bolt_color(tab: BrowserTab, x: Int, y: Int) -> TestColor {
  (left, top) = pixel_of(tab, x, y)
  colors = [0.0, -1.0, 1.0].map(aside => tab.color_at(css("#bolt"), left + aside, top))
  colors.max_by(color => color.a) else panic("there are three colors")
}

pub fn has_bolt_at(tab: BrowserTab, x: Int, y: Int) -> Bool { bolt_color(tab, x, y).a > 40 }

// The bolt that the page opens with turns a corner here.
pub fn has_opening_bolt(tab: BrowserTab) -> Bool { has_bolt_at(tab, 330, 1150) }

pub const listener = "Where you stand"

pub fn standing_at(tab: BrowserTab) -> Int {
  tab.attribute(listener, "aria-valuenow")?.to_float()?.to_int() else panic("no place is given")
}

// How far the listener can walk to each side, which is as far as the picture shows.
pub fn edge_of(tab: BrowserTab) -> Int {
  tab.attribute(listener, "aria-valuemax")?.to_float()?.to_int() else panic("no limit is given")
}

pub fn address_of(sketch: Sketch) -> Text { "/#{code_for(sketch)}" }

pub fn sketch_in_address(tab: BrowserTab) -> Sketch {
  sketch_in(tab.address().cut('#').1 else "") else opening_with([])
}

pub fn storm_in_address(tab: BrowserTab) -> Storm { sketch_in_address(tab).storm() }

pub fn bolt_in(tab: BrowserTab) -> Bolt { storm_in_address(tab).bolt }

// Whether the line has just these points, each to within 10 m.
pub fn goes_through(line: Stroke, places: [(Int, Int)]) -> Bool {
  line.points.size == places.size
    and every i, (x, y) in places { (line.points[i].in_meters() - place(x, y)).length() <= 10.0 }
}

const opening_line = [(150, 2150), (420, 1600), (330, 1150), (720, 600), (640, 0)]

pub fn opening_bolt() -> Bolt { Bolt.grow(stroke_of(opening_line), 11) }

// The opening storm, with a branch for each of these lines.
pub fn opening_with(lines: [List<(Int, Int)>]) -> Sketch {
  branches = branched(opening_bolt(), lines).branches
  Sketch { stroke: stroke_of(opening_line), seed: 11, listener: -70_000, branches }
}

// How many seconds each segment of the opening bolt takes to be heard, worked out the plain way.
pub fn opening_delays(standing: Int) -> List<F64> {
  opening_bolt().segments.map(segment => {
    middle = (segment.from.in_meters() + segment.to.in_meters()) / 2.0
    (middle.x - F64(standing)).hypot(middle.y) / 343.0
  })
}

pub fn first_delay(standing: Int) -> F64 {
  opening_delays(standing).min() else panic("no segments")
}

pub fn last_delay(standing: Int) -> F64 { opening_delays(standing).max() else panic("no segments") }

pub const timeline = "Time since the flash"

// The opening thunder dies away during its eighth second, so its timeline is eight seconds long.
pub fn point_to_second(tab: BrowserTab, second: F64) {
  tab.point_at(timeline, tab.bounding_box(timeline).width * second / 8.0, 20.0)
}
