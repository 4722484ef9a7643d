// The iron stand that the pan sits on, its sliding burner, and the flame.
import shading { Quad, Vec2, abs, exp, mix, noise, rgb, saturate, smoothstep, sqrt, vec2 }
import ./paint { Light, Paint, brass, rounded }
import ./shapes { box, circle, mirror, stroke, taper }
import /site/src/flame { burner_y, stove_x }
import /site/src/pan

const iron = rgb(0.045, 0.04, 0.045)
const grate_y: F32 = pan.home.y + 1.6

pub fn quad() -> Quad { Quad.rectangle(vec2(stove_x, -14), vec2(72, 34), 0) }

pub fn picture(point: Vec2, light: Light) -> Paint {
  var paint = light.blank()
  from_burner = point - vec2(light.flame_at.x, burner_y)
  paint_stand(edit paint, mirror(point - vec2(stove_x, 0)))
  paint_burner(edit paint, from_burner)
  paint.shine(light.at(point))
  paint_flame(edit paint, from_burner, light.flame_strength, light.time)
  paint
}

fn paint_stand(edit paint: Paint, at: Vec2) {
  rail = stroke(at, vec2(0, -5), vec2(28, -5), 0.5)
  paint.fill(rail, rounded(brass * 0.7, rail, 0.5))
  grate = stroke(at, vec2(0, grate_y), vec2(25, grate_y), 0.8)
  leg = taper(at, vec2(23.5, grate_y), vec2(29.5, -0.8), 1.2, 0.8)
  brace = stroke(at, vec2(18, grate_y), vec2(25, -16), 0.45)
  foot = box(at, vec2(29.7, -0.3), vec2(2.2, 0.8), 0.7)
  stand = min(min(grate, leg), min(brace, foot))
  paint.fill(stand, rounded(iron, stand, 0.9))
  rivet = min(circle(at, vec2(28.3, -5), 0.6), circle(at, vec2(23.7, grate_y + 0.4), 0.5))
  paint.fill(rivet, rounded(brass, rivet, 0.5))
}

fn paint_burner(edit paint: Paint, at: Vec2) {
  neck = box(at, vec2(0, 2.6), vec2(1.6, 1.6), 0.2)
  paint.fill(neck, rounded(brass * 0.4, neck, 1.4))
  tank = box(at, vec2(0, 6), vec2(6, 2.7), 2)
  paint.fill(tank, rounded(rgb(0.42, 0.035, 0.025), tank, 2.2))

  // Two arrows on the tank show that it slides.
  arrows = stroke((at - vec2(0, 6)).abs(), vec2(2.6, 0.9), vec2(3.6, 0), 0.24)
  paint.fill(min(arrows, circle(at, vec2(0, 6), 0.6)), rgb(0.75, 0.65, 0.5))
  crown = box(at, vec2(0, 0.9), vec2(8.2, 0.9), 0.7)
  paint.fill(crown, rounded(brass * 0.65, crown, 0.8))
}

// A row of tongues that are blue at the root. A stronger flame is taller and yellower.
fn paint_flame(edit paint: Paint, at: Vec2, strength: F32, time: F32) {
  if abs(at.x) > 16 { return }
  is_lit = smoothstep(0, 0.06, strength)
  halo = smoothstep(1, 0, ((at - vec2(0, -5)) / vec2(16, 12)).length())
  paint.glow(rgb(0.5, 0.15, 0.02) * (halo * halo * strength))
  for jet in -3..=3 {
    root = F32(jet) * 2.2
    flicker = noise(vec2(root * 3 + 40, time * 7))
    height = mix(2, 17, strength) * (1 - root * root / 130) * (0.75 + flicker * 0.5)
    up = saturate(-at.y / height)
    sway = (noise(vec2(root + 20, at.y * 0.25 + time * 6)) - 0.5) * 2.6 * strength
    off_center = abs(at.x - root * (1 + up * 0.22) - sway * up)
    width = sqrt(up) * (1 - up) * mix(2.4, 4.4, strength)
    body = smoothstep(0, 0.45, width - off_center)
    fire = rgb(1.3, 0.2, 0.01).mix(rgb(1.4, 0.85, 0.16), exp(-off_center * 1.2) * (1 - up * up))
    color = rgb(0.03, 0.2, 1.2).mix(fire, smoothstep(1, 4.2, -at.y))
    paint.wash(color, body * is_lit * 0.3)
    paint.glow(color * (body * is_lit * 0.5))
  }
}
