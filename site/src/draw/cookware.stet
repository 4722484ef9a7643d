// How the pan and the bowl look. Each is cut in half, so that the corn inside it shows.
import shading {
  Quad, Rgb, Vec2, abs, direction, exp, mix, noise, rgb, saturate, sin, smoothstep, vec2,
}
import ./mitt { paint_mitt }
import ./paint { Light, Paint, brass, quad_on, rounded }
import ./shapes { box, circle, mirror, outline, stroke, taper }
import /site/src/bowl
import /site/src/pan { Pan, strips }
import /site/src/physics/body { Body }
import /site/src/physics/vessel { wall_radius }
import /site/src/scoop { Scoop }

const copper = rgb(0.72, 0.24, 0.08)
const cream = rgb(0.9, 0.8, 0.62)

pub data PanLook { body: Body, degrees: [F32; strips], mitt_opacity: F32 }

pub fn PanLook.new(from: Pan) -> PanLook {
  PanLook { body: from.vessel.body, degrees: from.degrees, mitt_opacity: from.mitt_opacity }
}

pub fn PanLook.quad(self) -> Quad { quad_on(@body, vec2(-62, -29), vec2(36, 5)) }

pub fn PanLook.picture(self, point: Vec2, light: Light) -> Paint {
  var paint = light.blank()
  at = @body.to_local(point)
  inside = outline(at, pan.right_half)
  wall = abs(inside) - wall_radius
  paint_handle(edit paint, at)
  paint_mitt(edit paint, (at - vec2(-47, -16)).rotate(direction(-0.24)), @mitt_opacity)
  paint.fill(max(inside, pan.rim.y - at.y), lining(at, inside))
  paint.fill(
    stroke(mirror(at), vec2(0, pan.rim.y), pan.rim, 0.35),
    copper * (0.45 + sheen(at.x / 32)),
  )
  paint.fill(wall, rounded(copper, wall, wall_radius))
  bead = circle(mirror(at), pan.rim, 1.05)
  paint.fill(bead, rounded(copper * 1.2, bead, 1))
  paint.shine(light.at(point))

  // The metal glows where it's hot, far sooner than real copper would.
  heat = smoothstep(130, 430, @degrees_at(at.x)) * smoothstep(-9, -1, at.y)
  paint.glow(rgb(1.5, 0.14 + 0.34 * heat * heat, 0.03) * (heat * exp(-max(wall + 0.5, 0) * 1.3)))
  paint
}

fn PanLook.degrees_at(self, x: F32) -> F32 {
  place = (x / pan.rim.x + 1) * F32(strips) / 2 - 0.5
  strip = place.to_int_clamped(0, strips - 2)
  mix(@degrees[strip], @degrees[strip + 1], saturate(place - F32(strip)))
}

// The far wall, in brushed dark steel.
fn lining(at: Vec2, inside: F32) -> Rgb {
  brushing = 0.85 + 0.3 * noise(vec2(at.x * 0.1, at.y * 5))
  gleam = sheen(at.x / (26 - at.y * 0.4))
  rgb(0.04, 0.036, 0.038)
    * ((0.7 + gleam * 2.6) * brushing * mix(0.35, 1, smoothstep(0, -8, inside)))
}

// The upright streaks of light on a round pot, where `across` runs from -1 to 1.
pub fn sheen(across: F32) -> F32 {
  exp(-((across - 0.5) * 5).powi(2)) + 0.4 * exp(-((across + 0.62) * 9).powi(2))
}

fn paint_handle(edit paint: Paint, at: Vec2) {
  shank = stroke(at, vec2(-30.5, -11), vec2(-41, -15.5), 0.9)
  paint.fill(shank, rounded(brass, shank, 0.9))
  haft = taper(at, vec2(-41, -15.5), vec2(-57.5, -19.5), 1.7, 2.3)
  grain = noise(vec2(at.x * 0.2, (at.y - at.x * 0.24) * 3))
  wood = rgb(0.4, 0.17, 0.055) * (0.75 + grain * 0.5)
  paint.fill(max(haft, -circle(at, vec2(-57.3, -19.45), 0.75)), rounded(wood, haft, 1.6))
}

pub fn bowl_quad() -> Quad { quad_on(bowl.shape.body, vec2(-30, -28), vec2(30, 4)) }

pub fn bowl_picture(point: Vec2, light: Light) -> Paint {
  var paint = light.blank()
  at = point - bowl.home
  inside = outline(at, bowl.right_half)
  foot = box(at, vec2(0, 1.2), vec2(13, 1.3), 0.7)
  paint.fill(foot, rounded(rgb(0.55, 0.035, 0.03), foot, 1))
  paint.fill(max(inside, bowl.rim.y - at.y), stripes(at) * mix(0.3, 1, smoothstep(0, -13, inside)))
  paint.fill(stroke(mirror(at), vec2(0, bowl.rim.y), bowl.rim, 0.4), cream * 0.6)
  wall = min(abs(inside) - wall_radius, circle(mirror(at), bowl.rim, 1.05))
  paint.fill(wall, rounded(cream, wall, wall_radius))
  paint.shine(light.at(point))
  paint
}

// The stripes crowd together toward the bowl's foot and sides, as they would on a round one.
fn stripes(at: Vec2) -> Rgb {
  across = at.x / (27 - 10 * saturate(1 + at.y / 25).powi(3))
  stripe = smoothstep(-0.1, 0.1, sin(across * 15 + across.powi(3) * 7 + 1.57))
  rgb(0.2, 0.008, 0.01).mix(rgb(0.46, 0.035, 0.025), stripe) * (0.8 + 0.5 * sheen(across))
}

pub data ScoopLook { body: Body, half: F32, opacity: F32 }

pub fn ScoopLook.new(scoop: Scoop) -> ScoopLook {
  ScoopLook { body: scoop.vessel.body, half: scoop.half, opacity: scoop.opacity() }
}

pub fn ScoopLook.quad(self) -> Quad { quad_on(@body, vec2(-2, -2) - @half, vec2(12, 6) + @half) }

// An enamel mug.
pub fn ScoopLook.picture(self, point: Vec2, light: Light) -> Paint {
  var paint = light.blank()
  at = @body.to_local(point)
  ear = abs(box(at, vec2(@half, 0), vec2(5.5, @half * 0.5), 3)) - 0.7
  paint.fill(ear, rounded(cream, ear, 0.7))
  inside = outline(at, [vec2(@half, @half), vec2(@half, -@half)])
  paint.fill(max(inside, -@half - at.y), rgb(0.02, 0.06, 0.2) * (0.8 + sheen(at.x / @half)))
  wall = abs(inside) - wall_radius
  paint.fill(wall, rounded(cream, wall, wall_radius))
  paint_mitt(edit paint, vec2(-at.y, @half + 5 - at.x), 1)
  paint.shine(light.at(point))
  paint.color *= @opacity
  paint
}
