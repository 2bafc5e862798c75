// The drawing of one reed, with its foot at the origin.
import ../rules/reed { Reed }
import ./layout { Point }

// How tall a stem is drawn, and how far its tip leans to the right, as a share of that height.
pub data Pose { height: F64 = 0.0, lean: F64 = 0.0 }

// The point that's this share of the way up the stem.
pub fn Pose.at(self, share: F64) -> Point {
  Point { x: @lean * @height * share * share, y: -@height * share }
}

pub view Stalk(plant: Reed, pose: Pose) {
  live girth = F64(plant.seed.wall.bore_mm()) * 0.26 + 2.0
  live stem = "M0 0Q0 {(-pose.height / 2.0).to_fixed(1)} {pose.at(1.0).text()}"

  // A stem turns from green to straw as it dries.
  live hue =
    (88 + plant.seed.wall.flare / 2) * (100 - plant.dryness()) / 100 + plant.dryness() * 2 / 5
  live lightness = 46 + plant.dryness() / 5

  <g class="stalk">
    <path d={leaves(plant, pose)} fill="hsl({@hue} 34% {@lightness - 10}%)"/>
    <path class="stem" d={@stem} stroke="hsl({@hue} 38% {@lightness}%)" stroke-width={@girth}/>
    <path
      class="sheen"
      d={@stem}
      stroke-width={@girth / 4.0}
      transform="translate({@girth / 4.0})"
    />
    <path
      class="joints"
      d={joints(plant, pose, @girth)}
      stroke="hsl({@hue} 36% {@lightness - 24}%)"
    />
    for index, hole in plant.holes key index {
      spot = pose.at(F64(hole.height) / F64(plant.green_length))
      <circle class="hole" class.waxed={hole.is_waxed} cx={spot.x} cy={spot.y} r="2.8"/>
    }
    <g transform="translate({pose.at(1.0).text()}) rotate({(2.0 * pose.lean).atan().to_degrees().to_fixed(1)})">
      <Tip plant={plant} girth={@girth}/>
    </g>
  </g>
}

// A growing tip is a pale shoot, and a pinched one is tied with red thread.
view Tip(plant: Reed, girth: F64) {
  live half = girth / 2.0

  if plant.is_in_seed() {
    <path
      class="plume"
      d={plume()}
      stroke="hsl({(40 - plant.seed.wall.ribs + 360) % 360} 55% 82%)"
    />
  }
  if plant.is_growing() {
    <path class="shoot" d="M{-@half} 1Q{-@half} -9 1 -19Q{@half} -8 {@half} 1Z"/>
  } else {
    <ellipse class="mouth" rx={@half} ry="1.8"/>
  }
  if plant.is_pinched {
    <path class="thread" d="M{-@half - 0.5} 6h{girth + 1.0}m0 0q5 1 5 8m-5 -8q6 -1 9 3"/>
  }
}

fn joint_point(plant: Reed, pose: Pose, joint: Int) -> Point {
  pose.at(F64(joint * plant.joint_span()) / F64(plant.green_length))
}

fn joints(plant: Reed, pose: Pose, girth: F64) -> Text {
  var path = ""
  for joint in 1..=plant.joints() {
    path.add(
      "M{joint_point(plant, pose, joint).moved(-girth / 2.0, 0.0).text()}h{girth.to_fixed(1)}"
    )
  }

  path
}

// A leaf springs from the foot and from each joint but the last, on alternate sides. The wind
// sweeps them along, and they droop as they dry.
fn leaves(plant: Reed, pose: Pose) -> Text {
  var path = ""
  for joint in 0..max(plant.joints(), 2) {
    root = joint_point(plant, pose, min(joint, plant.joints() - 1))
    side = if (joint + plant.number % 2) % 2 == 0 { 1.0 } else { -1.0 }
    size = min(pose.height * 0.5, 26.0 + 16.0 * layout.scatter(plant.number % 99 * 16 + joint))
    reach = size * (side * 0.8 + pose.lean * 2.4)
    lift = size * (0.75 - F64(plant.dryness()) * 0.009)
    tip = root.moved(reach, -lift)
    path.add("M{root.text()}Q{root.moved(reach * 0.3, -size * 0.95).text()} {tip.text()}")
    path.add("Q{root.moved(reach * 0.4, -size * 0.6).text()} {root.moved(0.0, 3.0).text()}Z")
  }

  path
}

// A spray of fine hairs, which hangs to one side of the mouth.
fn plume() -> Text {
  var path = ""
  for hair in 0..11 {
    spread = F64(hair) / 10.0
    end = Point {
      x: -3.0 - 23.0 * spread,
      y: -27.0 + 30.0 * spread * spread + 6.0 * layout.scatter(hair),
    }

    path.add(
      "M-2 12Q{(-3.0 - 6.0 * spread).to_fixed(1)} {(-12.0 - 4.0 * spread).to_fixed(1)} {end.text()}"
    )
  }

  path
}
