// The checked cloth and the three plates that the bowl is laid out on.
import shading { Rgb, Vec2, abs, exp, mix, noise, rgb, sin, smoothstep, vec2 }
import ./paint { Light, Paint }
import ./shapes { circle }
import /site/src/layout { Plate, plate_radius }

const under_lamp = vec2(0, -35)

pub data Plates { perfect: Plate, scorched: Plate, stubborn: Plate }

// The cloth is pulled in from the left, and has got as far as `edge_x`.
pub fn picture(at: Vec2, plates: Plates, edge_x: F32, light: Light) -> Paint {
  var paint = light.blank()
  hem = at.x - edge_x + sin(at.y * 0.12 + edge_x * 0.06) * 3
  paint.wash(rgb(0, 0, 0), smoothstep(6, 0, hem) * 0.5)

  var cloth = light.blank()
  paint_cloth(edit cloth, at)
  paint_plate(edit cloth, at, plates.perfect, rgb(0.36, 0.025, 0.02))
  paint_plate(edit cloth, at, plates.scorched, rgb(0.72, 0.62, 0.45))
  paint_plate(edit cloth, at, plates.stubborn, rgb(0.16, 0.36, 0.38))
  lamp = exp(-((at - under_lamp) / vec2(120, 70)).length_squared())
  paint.fill(hem, cloth.color.rgb() * mix(0.3, 1.05, lamp))
  paint
}

fn paint_cloth(edit paint: Paint, at: Vec2) {
  rumpled = at + noise(at * 0.07) * 1.6
  threads =
    smoothstep(-0.06, 0.06, sin(rumpled.x * 0.55)) + smoothstep(-0.06, 0.06, sin(rumpled.y * 0.55))
  weave = 0.8 + 0.2 * (noise(at * vec2(4, 0.6)) + noise(at * vec2(0.6, 4)))
  paint.wash(rgb(0.007, 0.028, 0.042).mix(rgb(0.022, 0.075, 0.095), threads / 2) * weave, 1)
}

fn paint_plate(edit paint: Paint, point: Vec2, plate: Plate, glaze: Rgb) {
  at = (point - plate.center) / plate.scale
  paint.wash(rgb(0, 0, 0), smoothstep(2.5, -2, circle(at, vec2(1, 1.6), plate_radius)) * 0.75)
  edge = at.length() - plate_radius

  // The lamp is up and to the left, so it catches the far side of the plate's well.
  slope = exp(-(edge + 3.4).powi(2) * 0.7) * (at.x + at.y * 1.6) / plate_radius
  paint.fill(edge * plate.scale, glaze * (mix(0.85, 1, smoothstep(-4, -3, edge)) + slope * 0.2))
  paint.fill((abs(edge + 0.45) - 0.45) * plate.scale, rgb(0.9, 0.8, 0.62))
}
