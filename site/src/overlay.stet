// The guides that are drawn over the landscape.
import ./branch { Branch }
import ./camera { Camera }
import ./gestures
import ./playback
import ./segment { Segment }
import ./session
import ./storm { sample_rate, seconds, speed_of_sound }
import ./stroke { Stroke }
import ./words
import ./world { Point, Vector, cloud_base, meters }

// In pixels from the top. On a short screen, the cloud's base is behind the title.
const below_title = 62.0

// `pointed` is the segment that the mouse is at, and `can_branch` whether a drag would add one
// there.
pub view Overlay(camera: Camera, pointed: Segment?, can_branch: Bool) {
  <svg aria-hidden="true" style.height="{camera.ground}px">
    <Rings camera={camera}/>
    if pointed is some(segment) {
      if session.storm.bolt.branch_with(segment) is some(cut) {
        <Removal cut={cut} camera={camera}/>
      }
      if can_branch {
        <circle class="bud" cx={camera.x(segment.to.x)} cy={camera.y(segment.to.y)} r="6"/>
      }
    }
    if gestures.stroke is some(stroke) {
      <Line stroke={stroke} camera={camera}/>
    } else if gestures.sprout is some(sprout) {
      if session.sketch.has_ink_for_branch() {
        <polyline class="stroke" points={outline(sprout.line.points, camera)}/>
      }
    } else if playback.shown is :after_flash(now) {
      is_on_its_way = now < session.storm.first().delay
      if is_on_its_way or gestures.has_stepped { <Nearest camera={camera}/> }
      if is_on_its_way {
        <Count whole_seconds={now / sample_rate} camera={camera}/>
      } else if now <= session.storm.last().delay {
        <Front now={now} camera={camera}/>
      }
    } else if gestures.is_walking or gestures.has_stepped {
      <Nearest camera={camera}/>
    } else if not session.has_changed and not playback.has_played {
      <Invitation camera={camera}/>
    }
  </svg>
}

// Sound takes a second to come from one ring to the next, so all that's on a ring is heard at once.
view Rings(camera: Camera) {
  live middle = camera.x(session.storm.listener)
  live spacing = meters(speed_of_sound) * camera.scale
  live label_every = if @spacing < 16.0 { 4 } else if @spacing < 48.0 { 2 } else { 1 }

  <g class="rings" class.in-use={not gestures.is_idle}>
    for second in 1..=28 {
      radius = F64(second) * @spacing
      <circle cx={@middle} cy={camera.ground} r={radius}/>
      for side, x in [@middle - radius, @middle + radius] key side {
        if second % @label_every == 0 and 14.0 < x < camera.width - 14.0 {
          <text x={x} y={camera.ground - 7.0}>"{second} s"</text>
        }
      }
    }
  </g>
}

// The branches that would go with the one at `cut`.
view Removal(cut: Int, camera: Camera) {
  <g class="removal">
    for i, branch in going_with(cut) key i {
      path = [branch.parent.to] + branch.segments.map(segment => segment.to)
      <polyline points={outline(path, camera)}/>
    }
  </g>
}

fn going_with(cut: Int) -> List<Branch> {
  kept = session.storm.bolt.branches_without(cut)
  session.storm.bolt.branches.filter(branch => not kept.has(branch))
}

// A line that draws itself, to show a newcomer what to do.
view Invitation(camera: Camera) {
  live x = camera.width / 2.0 - min(camera.edge() * 0.8, 1_900.0) * camera.scale
  live top = max(camera.y(cloud_base), below_title)
  live drop = camera.ground - 60.0 - @top

  <g class="invitation" transform="translate({@x} {@top})">
    <path
      pathLength="1"
      d="M 0 0 C {@drop * 0.2} {@drop * 0.35} {@drop * -0.15} {@drop * 0.6} 0 {@drop}"
    />
    <circle r="7"/>
    <text x="16" y="5">"Draw from here"</text>
  </g>
}

// The way that the first sound will come.
view Nearest(camera: Camera) {
  live source = camera.pixel(session.storm.first().segment.middle())
  live ear = camera.pixel(session.storm.ear())
  live label = label_place(@ear, @source, camera)

  <g class="nearest">
    <line x1={@source.x} y1={@source.y} x2={@ear.x} y2={@ear.y}/>
    <circle cx={@source.x} cy={@source.y} r="5"/>
    if (@source - @ear).length() > 70.0 {
      <text x={@label.x} y={@label.y}>{words.distance(session.storm.first().distance)}</text>
    }
  </g>
}

// The distance goes by its line. It keeps above the rings' labels, and clear of the count that's
// over the listener's head.
fn label_place(ear: Vector, source: Vector, camera: Camera) -> Vector {
  (clear_aside, clear_above) = (52.0, 112.0)
  on_line = ear + (source - ear) * 0.62
  y = min(on_line.y - 16.0, ear.y - 24.0)
  if y < ear.y - clear_above or (on_line.x - ear.x).abs() >= clear_aside {
    return Vector { x: on_line.x, y }
  }

  aside = if source.x < ear.x { -clear_aside } else { clear_aside }
  has_room = 30.0 < ear.x + aside < camera.width - 30.0
  Vector { x: if has_room { ear.x + aside } else { ear.x - aside }, y }
}

// The listener counts aloud.
view Count(whole_seconds: Int, camera: Camera) {
  if whole_seconds > 0 {
    <text
      class="count"
      key={whole_seconds}
      x={camera.x(session.storm.listener)}
      y={camera.ground - 52.0}
    >
      "{whole_seconds}"
    </text>
  }
}

// The sound that's arriving now set out from somewhere on this circle.
view Front(now: Int, camera: Camera) {
  radius = seconds(now) * meters(speed_of_sound) * camera.scale

  <circle class="front" cx={camera.x(session.storm.listener)} cy={camera.ground} r={radius}/>
}

// The dashes show how the line would be completed if the pointer were let go now.
view Line(stroke: Stroke, camera: Camera) {
  if stroke.is_long_enough() {
    <polyline class="completion" points={outline(stroke.from_cloud_to_ground(), camera)}/>
  }
  <polyline class="stroke" points={outline(stroke.points, camera)}/>
}

fn outline(points: [Point], camera: Camera) -> Text {
  points.map(point => "{camera.x(point.x).round()},{camera.y(point.y).round()}").join(" ")
}
