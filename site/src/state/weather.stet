// The wind that's blowing, and the tones that it draws from the garden.
import ../rules/chord
import ../rules/wind { Direction, Speed, Wind }
import ./tending

pub var direction = Direction.west
pub var strength: Speed = 55

pub live blowing = Wind { from: @direction, speed: @strength }
pub live tones = chord.tones(tending.garden, @blowing)
