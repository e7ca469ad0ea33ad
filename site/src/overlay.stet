// The guides that are drawn over the landscape.
import ./camera { Camera }
import ./gestures
import ./session
import ./storm { speed_of_sound }
import ./stroke { Stroke }
import ./world { Point, meters }

pub view Overlay(camera: Camera) {
  <svg aria-hidden="true" style.height="{camera.ground}px">
    <Rings camera={camera}/>
    if gestures.stroke is some(stroke) { <Line stroke={stroke} camera={camera}/> }
  </svg>
}

// Sound takes a second to come from one ring to the next, so all that's on a ring is heard at once.
view Rings(camera: Camera) {
  live middle = camera.x(session.storm.listener)
  live spacing = meters(speed_of_sound) * camera.scale
  live label_every = if @spacing < 48.0 { 2 } else { 1 }

  <g class="rings" class.in-use={gestures.stroke is not none or gestures.is_walking}>
    for second in 1..=28 {
      radius = F64(second) * @spacing
      <circle cx={@middle} cy={camera.ground} r={radius}/>
      if second % @label_every == 0 {
        <text x={@middle - radius} y={camera.ground - 7.0}>"{second} s"</text>
        <text x={@middle + radius} y={camera.ground - 7.0}>"{second} s"</text>
      }
    }
  </g>
}

// The dashes show how the line would be completed if the pointer were let go now.
view Line(stroke: Stroke, camera: Camera) {
  if stroke.is_long_enough() {
    <polyline class="completion" points={outline(stroke.from_cloud_to_ground(), camera)}/>
  }
  <polyline class="stroke" points={outline(stroke.points, camera)}/>
}

fn outline(points: [Point], camera: Camera) -> Text {
  points.map(point => "{camera.x(point.x).round()},{camera.y(point.y).round()}").join(" ")
}
