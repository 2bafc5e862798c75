// The moon in the picture's sky, whose phase follows the garden's date.
import math { tau }
import ../state/tending

const days_a_moon = 28

// The first day's moon is a waxing crescent.
pub view Moon() {
  live phase = F64((tending.garden.day % days_a_moon + 5) % days_a_moon) / F64(days_a_moon)

  // The edge of the shadow is half an ellipse, which is this wide. It's negative past the half
  // moon.
  live bulge = 20.0 * (@phase * tau).cos()

  <g
    class="moon"
    transform="translate(790 150) rotate(20) scale({if @phase < 0.5 { 1 } else { -1 }} 1)"
    aria-hidden="true"
  >
    <circle r="20"/>
    <path d="M0 -20A20 20 0 0 1 0 20A{@bulge.abs().to_fixed(1)} 20 0 0 {if @bulge > 0.0 { 0 } else { 1 }} 0 -20"/>
  </g>
}
