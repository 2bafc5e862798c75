// What moves from frame to frame. It follows the garden and the wind, and never affects them.
import ../rules/bed { Place, plot_count }
import ../rules/wind
import ../state/tending
import ../state/weather
import ./layout { Point }
import ./stalk { Pose }

// The lean of a stem for each tenth of a meter a second that reaches it.
const lean_a_speed = 0.0021

pub var poses = List.filled(plot_count, Pose {})

// The air's velocity across the picture, and how far it has come since the page opened.
pub var airflow = Point {}
pub var air_traveled = Point {}

live resting_poses = List.filled_by(plot_count, place => resting_pose(place))

fn resting_pose(place: Place) -> Pose {
  plant = tending.garden.reed_at(place) else return Pose {}
  speed = wind.reaching(tending.garden, place, weather.blowing)
  Pose {
    height: F64(plant.length()) * layout.units_a_millimeter,
    lean: layout.heading(weather.direction).x * F64(speed) * lean_a_speed,
  }
}

task animate {
  var last_frame = await Window.next_frame()
  loop {
    now = await Window.next_frame()
    seconds = (now - last_frame) / 1000.0
    last_frame = now
    if Window.matches_media("(prefers-reduced-motion: reduce)") {
      @poses = @resting_poses.map(pose => Pose { height: pose.height })
    } else {
      sway(seconds, now / 1000.0)
      move_air(seconds)
    }
  }
}

// Brings `value` most of the way to `goal` in half a second, at any frame rate.
fn eased(value: F64, goal: F64, seconds: F64) -> F64 {
  if (goal - value).abs() < 0.001 { goal } else { goal + (value - goal) * (-5.0 * seconds).exp() }
}

// Each reed nods at its own pace, and a sheltered one hardly does.
fn sway(seconds: F64, time: F64) {
  for place, goal in @resting_poses {
    nod = 1.0 + 0.4 * (time * (1.3 + layout.scatter(place)) + F64(place)).sin()
    @poses[place] = Pose {
      height: eased(@poses[place].height, goal.height, seconds),
      lean: eased(@poses[place].lean, goal.lean * nod, seconds),
    }
  }
}

fn move_air(seconds: F64) {
  (heading, speed) = (layout.heading(weather.direction), F64(weather.blowing.speed) * 2.2)
  @airflow = Point {
    x: eased(@airflow.x, heading.x * speed, seconds),
    y: eased(@airflow.y, heading.y * speed, seconds),
  }

  @air_traveled = @air_traveled.moved(@airflow.x * seconds, @airflow.y * seconds)
}
