// The guides that are drawn over the landscape.
import ./camera { Camera }
import ./gestures
import ./stroke { Stroke }
import ./world { Point }

pub view Overlay(camera: Camera) {
  <svg aria-hidden="true">
    if gestures.stroke is some(stroke) { <Line stroke={stroke} camera={camera}/> }
  </svg>
}

// The dashes show how the line would be completed if the pointer were let go now.
view Line(stroke: Stroke, camera: Camera) {
  if stroke.is_long_enough() {
    <polyline class="completion" points={outline(stroke.from_cloud_to_ground(), camera)}/>
  }
  <polyline class="stroke" points={outline(stroke.points, camera)}/>
}

fn outline(points: [Point], camera: Camera) -> Text {
  points.map(point => "{camera.x(point.x).round()},{camera.y(point.y).round()}").join(" ")
}
