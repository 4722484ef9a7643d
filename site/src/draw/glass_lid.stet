// How the lid looks: a glass dome with a steel brim and a wooden knob.
import shading { Quad, Vec2, abs, rgb, smoothstep, vec2 }
import ./cookware { sheen }
import ./mitt { paint_mitt }
import ./paint { Light, Paint, brass, quad_on, rounded }
import ./shapes { box, ellipse, mirror, outline, stroke }
import /site/src/lid { brim, knob, right_half }
import /site/src/physics/body { Body }
import /site/src/physics/vessel { wall_radius }

const glass = rgb(0.55, 0.8, 0.85)
const steel = rgb(0.62, 0.64, 0.68)

pub data LidLook { body: Body, mitt_opacity: F32 }

pub fn LidLook.quad(self) -> Quad { quad_on(@body, vec2(-37, -18), vec2(37, 2)) }

pub fn LidLook.picture(self, point: Vec2, light: Light) -> Paint {
  var paint = light.blank()
  at = @body.to_local(point)
  paint_dome(edit paint, at)
  band = min(
    stroke(mirror(at), vec2(29.5, 0), brim, wall_radius),
    box(at, Vec2.zero(), vec2(30, 0.2), 0),
  )
  paint.fill(band, rounded(steel, band, 0.6))
  stem = box(at, vec2(0, -8.2), vec2(1, 1.4), 0.2)
  paint.fill(stem, rounded(brass, stem, 1))
  handle = ellipse(at, knob, vec2(3.4, 1.7))
  paint.fill(handle, rounded(rgb(0.4, 0.17, 0.055), handle, 1.4))
  paint_mitt(edit paint, at - knob, @mitt_opacity)
  paint.shine(light.at(point))
  paint
}

// Seen upside down and without its brim, the dome is a bowl, which has an inside.
const upturned: List<Vec2> =
  right_half[..right_half.size - 1].map(corner => vec2(corner.x, -corner.y))

fn paint_dome(edit paint: Paint, at: Vec2) {
  inside = outline(vec2(at.x, -at.y), upturned)
  gleam = sheen(at.x / (30 + at.y * 2.5))
  paint.wash(glass, paint.coverage(max(inside, at.y)) * (0.07 + gleam * 0.13))
  wall = abs(inside) - wall_radius
  paint.wash(glass, paint.coverage(wall) * (0.2 + gleam * 0.25 + smoothstep(-0.4, 0, wall) * 0.5))
}
