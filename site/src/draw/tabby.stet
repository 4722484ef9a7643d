// How the cat looks: a gray tabby with a white bib and socks.
import shading { Quad, Rgb, Vec2, abs, direction, mix, modulo, noise, rgb, sin, smoothstep, vec2 }
import ./paint { Light, Paint, rounded }
import ./shapes { circle, ellipse, melt, mirror, stroke, taper }
import /site/src/cat { Cat, seat }

const coat = rgb(0.22, 0.215, 0.23)
const bib = rgb(0.8, 0.74, 0.64)
const pink = rgb(0.75, 0.3, 0.28)
const ink = rgb(0.008, 0.008, 0.01)

// From where she sits.
const head = vec2(1, -21.5)

pub fn quad() -> Quad { Quad.rectangle(seat + vec2(2, -17), vec2(42, 38), 0) }

pub fn picture(cat: Cat, point: Vec2, light: Light) -> Paint {
  var paint = light.blank()
  at = point - seat
  paint_tail(edit paint, at, light.time)
  paint_body(edit paint, at)
  paint_leg(edit paint, at, vec2(-1.9, -11), vec2(-1.4, -1.4))
  paint_leg(edit paint, at, vec2(3.7, -11), cat.paw - seat)

  // Her head leans toward what she's watching, and her face turns farther.
  look = (cat.gaze - seat - head).normalize_or_zero()
  on_head = (at - head - look * 0.7).rotate(direction(look.x * look.y * -0.4))
  paint_head(edit paint, on_head, cat.alarm)
  paint_muzzle(edit paint, mirror(on_head - look * 1.1))
  paint_eyes(edit paint, on_head - look * 0.9, look, cat.alarm, light.time)
  paint.shine(light.at(point))
  paint
}

fn striped(position: F32) -> Rgb { coat * mix(1, 0.45, smoothstep(0.3, 0.6, sin(position))) }

fn paint_tail(edit paint: Paint, at: Vec2, time: F32) {
  var from = vec2(-6, -2), tail: F32 = 100, heading: F32 = 2.95
  for joint in 0..7 {
    heading += 0.3 + sin(time * 1.7 - F32(joint) * 0.6) * 0.045 * F32(joint)
    to = from + direction(heading) * 2.2
    tail = min(tail, stroke(at, from, to, 1.45))
    from = to
  }

  paint.fill(tail, rounded(striped((at - vec2(-6, -2)).length() * 2.1), tail, 1.4))
}

fn paint_body(edit paint: Paint, at: Vec2) {
  haunches = ellipse(at, vec2(0, -5.6), vec2(8.6, 6.6))
  body = max(melt(haunches, ellipse(at, vec2(0.8, -13), vec2(5.6, 7)), 3), at.y)
  paint.fill(body, rounded(striped(at.y * 1.7 + abs(at.x) * 0.6 + noise(at * 0.5) * 2), body, 3))
  paint.fill(ellipse(at, vec2(1, -13), vec2(3.2, 6)) + noise(at * 1.5) * 0.5, bib * 0.85)
  feet = ellipse(mirror(at - vec2(0.6, 0)), vec2(6.2, -1), vec2(2.4, 1.3))
  paint.fill(feet, rounded(bib * 0.8, feet, 1))
}

// The leg fades in below the shoulder, so that it has no seam there.
fn paint_leg(edit paint: Paint, at: Vec2, shoulder: Vec2, paw: Vec2) {
  leg = melt(taper(at, shoulder, paw, 2, 1.4), ellipse(at, paw, vec2(1.9, 1.5)), 0.6)
  fur = striped((at - paw).length() * 2.2).mix(bib, smoothstep(3, 2.6, (at - paw).length()))
  paint.wash(
    rounded(fur, leg, 1),
    paint.coverage(leg) * smoothstep(1.5, 4, (at - shoulder).length()),
  )
}

// Her ears flatten when she's alarmed.
fn paint_head(edit paint: Paint, at: Vec2, alarm: F32) {
  tip = vec2(5.6, -8.6).mix(vec2(8.4, -6.2), alarm)
  ear = taper(mirror(at), vec2(3.9, -3), tip, 2.9, 0.35)
  skull =
    melt(ellipse(at, Vec2.zero(), vec2(6.6, 5.6)), ellipse(at, vec2(0, 1.6), vec2(7.2, 3.8)), 1)
  brow = coat.mix(striped(abs(at.x) * 3.6 + 1.5), smoothstep(-2, -3.5, at.y + abs(at.x) * 0.5))
  paint.fill(min(ear, skull), rounded(brow * 1.15, min(ear, skull), 1.6))
  paint.fill(max(ear + 0.8, -skull), pink * 0.7)
}

fn paint_muzzle(edit paint: Paint, at: Vec2) {
  paint.fill(melt(circle(at, vec2(1.2, 2.6), 1.6), circle(at, vec2(0, 3.6), 1.1), 0.6), bib)
  mouth = abs(circle(at, vec2(0.85, 2.3), 0.85)) - 0.08
  paint.fill(max(mouth, 2.2 + at.x * 0.3 - at.y), ink)
  paint.fill(taper(at, vec2(0.4, 1.5), vec2(0, 2), 0.42, 0.25), pink)
  for whisker in -1..=1 {
    fan = F32(whisker)
    paint.wash(
      bib,
      paint.coverage(stroke(at, vec2(2.6, 2.5 + fan * 0.4), vec2(9.5, 2.4 + fan * 1.6), 0.04))
        * 0.8,
    )
  }
}

// Her eyes are sleepy when she's calm and round when she's not, and she blinks now and then.
fn paint_eyes(edit paint: Paint, on_face: Vec2, look: Vec2, alarm: F32, time: F32) {
  at = on_face - vec2(if on_face.x < 0 { -2.9 } else { 2.9 }, -0.5)
  openness = mix(0.8, 1.1, alarm) * smoothstep(0, 0.12, abs(modulo(time, 4.7) - 3))
  eye = ellipse(at, Vec2.zero(), vec2(1.65, 1.6 * openness + 0.05))
  paint.fill(eye - 0.17, ink)
  paint.fill(eye, rgb(0.75, 1.05, 0.14))
  paint.fill(max(eye, ellipse(at, look * 0.55, vec2(mix(0.6, 1.2, alarm), 1.25))), ink)
  paint.fill(max(eye, circle(at, look * 0.4 + vec2(0.35, -0.5), 0.3)), rgb(1.6, 1.6, 1.6))
}
