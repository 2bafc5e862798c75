// The wind made visible: streaks that ride on it, and the compass points round the island.
import ../rules/wind { Direction }
import ../state/weather
import ./layout { Point, scatter }
import ./motion

// Streaks wrap round within a box that's this much larger than the picture on each side.
const margin = 350.0

pub view Air() {
  <path class="streaks" d={streaks(motion.air_traveled, motion.airflow)} aria-hidden="true"/>
}

// Each streak is a thin sliver, as long as the way that the air goes in about half a second.
fn streaks(traveled: Point, flow: Point) -> Text {
  var path = ""
  for n in 0..60 {
    pace = 0.6 + 0.8 * scatter(n + 100)
    head = Point {
      x: wrapped(scatter(n), traveled.x * pace, layout.width),
      y: wrapped(scatter(n + 200), traveled.y * pace, layout.height),
    }

    (back_x, back_y) = (-flow.x * pace * 0.6, -flow.y * pace * 0.6)
    bow = head.moved(back_x / 2.0 + back_y * 0.06, back_y / 2.0 - back_x * 0.06)
    belly = head.moved(back_x / 3.0 + back_y * 0.1, back_y / 3.0 - back_x * 0.1)
    path.add("M{head.text()}Q{bow.text()} {head.moved(back_x, back_y).text()}")
    path.add("Q{belly.text()} {head.text()}")
  }

  path
}

fn wrapped(start_share: F64, distance: F64, size: F64) -> F64 {
  span = size + 2.0 * margin
  (start_share * span + distance).floor_mod(span) - margin
}

pub view Bearings() {
  <g aria-hidden="true">
    for from in [Direction.north, :east, :south, :west] {
      spot = layout.ground(2.0 + F64(from.eastward) * 2.85, 1.7 + F64(from.southward) * 2.8)
      <text class="bearing" class.windward={weather.direction == from} x={spot.x} y={spot.y}>
        {from.letters}
      </text>
    }
  </g>
}
