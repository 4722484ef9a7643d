// The window, and the snowy night outside it.
import shading { Vec2, abs, exp, floor, fract, noise, rgb, sin, smoothstep, vec2 }
import ./paint { Paint, rounded }
import ./shapes { box, circle, scatter }

const center = vec2(49, -53)
const half = vec2(20, 13.5)

pub fn paint_frame(edit paint: Paint, point: Vec2) {
  at = point - center
  frame = box(at, Vec2.zero(), half + 1.8, 0.6)
  sill = box(at, vec2(0, half.y + 2), vec2(half.x + 3.6, 0.9), 0.4)
  paint.wash(rgb(0, 0.005, 0.01), smoothstep(2.5, -0.5, min(frame, sill)) * 0.5)
  paint.fill(frame, rounded(rgb(0.22, 0.095, 0.04), frame, 0.9))
  paint.fill(sill, rounded(rgb(0.32, 0.14, 0.055), sill, 0.7))
}

// The night has its own light, so this goes on after the room has been lit.
pub fn paint_night(edit paint: Paint, point: Vec2, time: F32) {
  at = point - center
  panes = box(at.abs(), half / 2 + 0.2, half / 2 - 0.2, 0.4)
  if panes > paint.pixel_size { return }

  var night = copy paint
  night.wash(rgb(0.008, 0.014, 0.06).mix(rgb(0.05, 0.09, 0.24), smoothstep(-14, 6, at.y)), 1)
  moon = circle(at, vec2(11, -7.5), 2.7)
  night.glow(rgb(0.16, 0.2, 0.3) * exp(-max(moon, 0) * 0.4))
  night.fill(moon, rgb(0.9, 0.88, 0.74) * (1 - 0.25 * smoothstep(0.45, 0.7, noise(at * 0.8))))
  night.fill(5.5 - noise(vec2(at.x * 0.11, 3)) * 8 - at.y, rgb(0.075, 0.125, 0.28))
  night.fill(min(pine(at, 5), pine(at + vec2(31, -1), 3.7)), rgb(0.006, 0.02, 0.05))
  night.fill(9.6 + sin(at.x * 0.16 + 1) * 1.1 - at.y, rgb(0.2, 0.29, 0.5))
  for layer in 1..=3 { night.wash(rgb(0.7, 0.78, 0.95), snow(at, F32(layer), time)) }
  paint.fill(panes, night.color.rgb())
}

// The distance to the nearest of a row of pines.
fn pine(at: Vec2, spacing: F32) -> F32 {
  below_tip = at.y - 1 - scatter(floor(at.x / spacing)) * 5
  abs(fract(at.x / spacing) - 0.5) * spacing - below_tip * (0.15 + fract(below_tip * 0.6) * 0.09)
}

// Each square of a drifting grid has one flake. Nearer layers are larger and fall faster.
fn snow(at: Vec2, nearness: F32, time: F32) -> F32 {
  drift = vec2(sin(time * 0.5 + at.y * 0.2 + nearness), -time * (0.8 + nearness * 0.7))
  grid = (at + drift) / (2.5 + nearness * 1.7)
  luck = scatter(floor(grid.x) + floor(grid.y) * 17 + nearness * 5)
  flake = vec2(luck, fract(luck * 13)) * 0.8 + 0.1
  smoothstep(0.045, 0.015, (grid.map(fract) - flake).length()) * nearness / 3.5
}
