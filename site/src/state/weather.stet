// The wind that's blowing, and the tones that it draws from the garden.
import ../rules/chord
import ../rules/wind { Direction, Speed, Wind }
import ./tending

const gust_step = 100ms
const wander_step = 6s

pub var direction = Direction.west
pub var strength: Speed = 55
pub var is_gusty = true
pub var is_wandering = false

// Whether the gardener has found the compass.
pub var has_turned = false

var seconds_gusting = 0.0

pub live steady = Wind { from: @direction, speed: @strength }
pub live blowing = if @is_gusty { @steady.gusting(@seconds_gusting) } else { @steady }
pub live tones = chord.tones(tending.garden, @blowing)

pub fn blow_from(side: Direction) {
  @direction = side
  @has_turned = true
}

pub fn set_strength(speed: Speed) { @strength = speed }

pub fn set_gusty(is_on: Bool) { @is_gusty = is_on }

pub fn set_wandering(is_on: Bool) { @is_wandering = is_on }

// This runs on a timer and not on frames, so that the garden goes on singing in a hidden tab.
task gust {
  run while @is_gusty

  loop {
    await sleep(gust_step)
    @seconds_gusting += F64(gust_step.ms()) / 1000.0
  }
}

// A wind that the gardener has just chosen gets its whole turn too.
task wander {
  run while @is_wandering
  restart on @direction

  await sleep(wander_step)
  @direction = @direction.turned(1)
}
