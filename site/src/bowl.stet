// The bowl, which stands on the floor to the right of the stove.
import shading { vec2 }
import ./physics/body { Body }
import ./physics/vessel { Vessel }

// The middle of the bowl's bottom, and the right end of its rim as seen from there.
pub const home = vec2(48, -2)
pub const rim = vec2(27, -25)

const right_half = [vec2(13, 0), vec2(18.5, -2.6), vec2(22.8, -8), vec2(25.7, -16), rim]

pub const shape = Vessel.mirrored(Body { at: home }, right_half, 0.5)
