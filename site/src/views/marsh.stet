// The scenery behind the reeds. It runs far past the picture's sides, to fill a wide window.
import math { tau }
import ./layout { ground, scatter }

const horizon = 300.0

pub view Marsh() {
  <svg
    class="marsh"
    viewBox="0 0 {layout.width} {layout.height}"
    preserveAspectRatio="xMidYMax meet"
    aria-hidden="true"
  >
    <defs>
      <linearGradient id="sky" x1="0" y1="-80" x2="0" y2={horizon} gradientUnits="userSpaceOnUse">
        <stop offset="0" stop-color="#101a33"/>
        <stop offset="0.45" stop-color="#2b3560"/>
        <stop offset="0.75" stop-color="#6b4f76"/>
        <stop offset="0.92" stop-color="#c27a76"/>
        <stop offset="1" stop-color="#f0b183"/>
      </linearGradient>
      <linearGradient id="water" x2="0" y2="1">
        <stop offset="0" stop-color="#b57f7c"/>
        <stop offset="0.14" stop-color="#554a70"/>
        <stop offset="0.5" stop-color="#222f4f"/>
        <stop offset="1" stop-color="#111d2e"/>
      </linearGradient>
      <linearGradient id="turf" x2="0" y2="1">
        <stop offset="0" stop-color="#34443a"/>
        <stop offset="1" stop-color="#1a2b26"/>
      </linearGradient>
    </defs>
    <rect x="-1500" y="-1200" width="3900" height={1200.0 + horizon} fill="url(#sky)"/>
    <path class="stars" d={stars()}/>
    <path d={shore(26.0, 0.0)} fill="#6d5273"/>
    <path d={shore(11.0, 2.0)} fill="#3b3555"/>
    <rect x="-1500" y={horizon} width="3900" height={layout.height - horizon} fill="url(#water)"/>
    <path class="ripples" d={ripples()}/>
    <LilyPads/>
    <path class="shallows" d={island()} transform="translate(0 10)"/>
    <path class="bank" d={island()} transform="translate(0 8)"/>
    <path d={island()} fill="url(#turf)"/>
    <path class="tufts" d={tufts()}/>
    <Stones/>
  </svg>
}

fn stars() -> Text {
  List
    .filled_by(220, n => {
      "M{(scatter(n) * 2100.0 - 600.0).to_fixed(0)} {(170.0 - scatter(n + 500) * 460.0).to_fixed(0)}h.1"
    })
    .join("")
}

// A line of low hills, up to `rise` above the water.
fn shore(rise: F64, phase: F64) -> Text {
  var path = "M-1500 {horizon}"
  for step in 0..=260 {
    x = F64(step) * 15.0 - 1500.0
    swell = 0.55 + 0.3 * (x / 130.0 + phase).sin() + 0.15 * (x / 41.0 + phase * 3.0).sin()
    path.add("L{x} {(horizon - rise * swell).to_fixed(1)}")
  }

  "{path}V{horizon}Z"
}

fn ripples() -> Text {
  List
    .filled_by(170, n => {
      nearness = scatter(n + 900).powi(2)
      start = layout.Point {
        x: scatter(n + 1300) * 2100.0 - 600.0,
        y: horizon + 4.0 + nearness * 270.0,
      }

      "M{start.text()}h{(14.0 + nearness * 50.0).to_fixed(0)}"
    })
    .join("")
}

// A point on the island's shore, which is a rounded oblong with a wandering edge.
fn bank_at(turn: F64) -> layout.Point {
  (across, down) = ((turn * tau).cos(), (turn * tau).sin())
  wander = 1.0 + 0.018 * (turn * tau * 7.0).sin() + 0.014 * (turn * tau * 17.0 + 1.0).sin()
  reach = wander / (across.powi(6) + down.powi(6)).pow(1.0 / 6.0)
  ground(2.0 + 2.62 * across * reach, 1.55 + 2.35 * down * reach)
}

fn island() -> Text {
  "M{List.filled_by(160, n => bank_at(F64(n) / 160.0).text()).join("L")}Z"
}

view Stones() {
  for n in 0..64 {
    spot = bank_at((F64(n) + scatter(n + 3000) * 1.6) / 64.0)
    size = 4.0 + 9.0 * scatter(n + 3100).powi(2)
    <ellipse class="stone" cx={spot.x} cy={spot.y + 3.0} rx={size} ry={size * 0.55}/>
  }
}

view LilyPads() {
  for n in 0..26 {
    spot = layout.Point {
      x: scatter(n + 4000) * 1500.0 - 300.0,
      y: 390.0 + scatter(n + 4100) * 190.0,
    }
    <path
      class="lily"
      d="M0 0l15 -2a16 5.5 0 1 0 0 4Z"
      transform="translate({spot.text()}) scale({spot.y / 560.0})"
    />
  }
}

fn tufts() -> Text {
  List
    .filled_by(150, n => {
      root = ground(scatter(n + 2000) * 5.0 - 0.5, scatter(n + 2400) * 4.2 - 0.55)
      "M{root.text()}l-3 -5m3 5l1 -8m-1 8l4 -4"
    })
    .join("")
}
