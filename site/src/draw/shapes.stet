// Distances from a point to a shape. Each is negative inside its shape.
import shading { Vec2, fract, mix, saturate, vec2 }

pub fn circle(at: Vec2, center: Vec2, radius: F32) -> F32 { (at - center).length() - radius }

// This is only exact on the edge, which is enough for filling.
pub fn ellipse(at: Vec2, center: Vec2, radii: Vec2) -> F32 {
  (((at - center) / radii).length() - 1) * min(radii.x, radii.y)
}

pub fn box(at: Vec2, center: Vec2, half: Vec2, rounding: F32) -> F32 {
  beyond = (at - center).abs() - half + rounding
  beyond.max(Vec2.zero()).length() + min(max(beyond.x, beyond.y), 0) - rounding
}

// A stroke whose radius changes evenly from one end to the other.
pub fn taper(at: Vec2, from: Vec2, to: Vec2, from_radius: F32, to_radius: F32) -> F32 {
  along = saturate((at - from).dot(to - from) / (to - from).length_squared())
  (at - from.mix(to, along)).length() - mix(from_radius, to_radius, along)
}

pub fn stroke(at: Vec2, from: Vec2, to: Vec2, radius: F32) -> F32 {
  taper(at, from, to, radius, radius)
}

// Both shapes, joined by a fillet of this width.
pub fn melt(a: F32, b: F32, width: F32) -> F32 {
  closeness = saturate(1 - (a - b).abs() / width)
  min(a, b) - closeness * closeness * width / 4
}

// A number from 0 to 1 that looks random, for making each of a row of shapes different.
pub fn scatter(position: F32) -> F32 {
  share = fract(position * 0.1031)
  fract(share * (share + 33.33) * (share + 19.19))
}

pub fn mirror(at: Vec2) -> Vec2 { vec2(at.x.abs(), at.y) }

// The distance to the middle of a vessel's wall, which is negative on the side that's above it.
// Drawing from the corners that the physics uses keeps the picture true to what the corn hits.
pub inline fn outline(at: Vec2, right_half: [Vec2]) -> F32 {
  point = mirror(at)
  var from = vec2(0, right_half[0].y), nearest: F32 = 1000, is_above = true
  for to in right_half {
    nearest = min(nearest, stroke(point, from, to, 0))
    if (to - from).cross(point - from) > 0 { is_above = false }
    from = to
  }

  if is_above { -nearest } else { nearest }
}
