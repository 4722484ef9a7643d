// The part of the room that's always in view, whatever the shape of the window.
import shading { Camera2d, vec2 }

pub const top_left = vec2(-80, -77)
pub const size = vec2(160, 84)

// `aspect` is the picture's width over its height. A tall picture shows more wall than floor.
pub fn camera(aspect: F32) -> Camera2d {
  seen = vec2(max(size.x, size.y * aspect), max(size.y, size.x / aspect))
  Camera2d { top_left: top_left - (seen - size) * vec2(0.5, 0.7), size: seen }
}

// The end of a served pan's handle rises nearly this high.
const serving_top = -134.0

// The camera pulled back from the floor, by a `share` of what it takes to see all of a served pan.
pub fn pulled_back(aspect: F32, share: F32) -> Camera2d {
  near = camera(aspect)
  rise = max(near.top_left.y - serving_top, 0) * share
  Camera2d {
    top_left: near.top_left - vec2(aspect / 2, 1) * rise,
    size: near.size + vec2(aspect, 1) * rise,
  }
}

expect camera(4) == Camera2d { top_left: vec2(-168, -77), size: vec2(336, 84) }
expect camera(0.5).size == vec2(160, 320)
expect pulled_back(4, 0) == camera(4) and pulled_back(0.5, 1) == camera(0.5)
