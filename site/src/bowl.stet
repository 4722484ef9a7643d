// The bowl, which stands on the floor to the right of the stove.
import shading { vec2 }
import ./physics/body { Body }
import ./physics/vessel { Vessel }

// The middle of the bowl's bottom, and the right end of its rim as seen from there.
pub const home = vec2(50, -2)
pub const rim = vec2(27.5, -26)

pub const right_half = [
  vec2(13, 0),
  vec2(17.4, -1),
  vec2(21, -3.5),
  vec2(23.9, -7.4),
  vec2(25.9, -12.6),
  vec2(27, -19),
  rim,
]

pub const shape = Vessel.mirrored(Body { at: home }, right_half, 0.5)
