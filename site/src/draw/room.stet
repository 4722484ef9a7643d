// The cabin behind the stove: painted boards, a window on a snowy night, a string of lights and a
// plank floor.
import shading { Rgb, Vec2, abs, exp, floor, fract, mix, modulo, noise, rgb, sin, smoothstep, vec2 }
import ./paint { Light, Paint, rounded }
import ./shapes { box, scatter, taper }
import ./window
import /site/src/kind { Kind }
import /site/src/shelf { Jar, cap_height, jar_of }

// The floor meets the wall a little behind the line where things stand.
pub const skirting_y: F32 = -6

pub fn color(at: Vec2, chosen: Kind, light: Light) -> Rgb {
  var paint = light.blank()
  paint.wash(if at.y < skirting_y { boards(at) } else { planks(at) }, 1)
  skirting = abs(at.y - skirting_y + 1.5) - 1.8
  paint.fill(skirting, rounded(rgb(0.012, 0.05, 0.06), skirting, 0.6))
  paint_rug(edit paint, at)
  paint_bunting(edit paint, at - vec2(0, -99))
  paint_shelf(edit paint, at, chosen)
  window.paint_frame(edit paint, at)
  paint.shine(light.at(at))
  firelight = light.flame_strength * exp(-(at - light.flame_at).length_squared() / 260)
  paint.wash(rgb(0.34, 0.075, 0.008), firelight * 0.85)
  window.paint_night(edit paint, at, light.time)
  paint_string_of_lights(edit paint, at, light.time)

  // Like the rug and the bunting, these only show in a tall window.
  paint_string_of_lights(edit paint, at + vec2(28, 48), light.time)
  paint.color.rgb()
}

fn boards(at: Vec2) -> Rgb {
  board = floor(at.x / 11)
  groove = smoothstep(0.465, 0.5, abs(fract(at.x / 11) - 0.5))
  grain = noise(vec2(at.x * 1.3, at.y * 0.06 + board * 7))
  rgb(0.02, 0.085, 0.105) * ((0.8 + scatter(board) * 0.2 + grain * 0.2) * (1 - groove * 0.55))
}

// The planks fan out toward the viewer.
fn planks(at: Vec2) -> Rgb {
  across = at.x / (at.y + 40) * 2.6
  plank = floor(across)
  seam = smoothstep(0.46, 0.5, abs(fract(across) - 0.5))
  grain = noise(vec2(across * 16, at.y * 0.15 + plank * 5))
  corner_shade = mix(0.4, 1, smoothstep(skirting_y, 3, at.y))
  rgb(0.25, 0.1, 0.04)
    * ((0.7 + scatter(plank) * 0.35 + grain * 0.3) * (1 - seam * 0.65) * corner_shade)
}

// An oval rug, braided in rings.
fn paint_rug(edit paint: Paint, at: Vec2) {
  ring = ((at - vec2(0, 30)) / vec2(68, 19)).length() * 9
  if ring > 10 { return }
  wool = rgb(0.26, 0.03, 0.025).mix(rgb(0.42, 0.24, 0.08), modulo(floor(ring), 3) / 2)
  braid = (1.1 - abs(fract(ring) - 0.5)) * (0.85 + 0.15 * sin(at.x * 2 + fract(ring) * 5))
  paint.fill((ring - 9) * 3, wool * braid)
}

fn paint_bunting(edit paint: Paint, at: Vec2) {
  below = at.y + 7 * (modulo(at.x, 84) / 42 - 1).powi(2)
  if abs(below - 4) > 6 { return }
  flag = max(abs(modulo(at.x, 8.4) - 4.2) - 3.4 + below * 0.45, -below)
  is_red = modulo(at.x, 16.8) < 8.4
  paint.fill(flag, if is_red { rgb(0.5, 0.05, 0.035) } else { rgb(0.7, 0.56, 0.32) })
  paint.fill(abs(below) - 0.18, rgb(0.5, 0.4, 0.25))
}

fn paint_shelf(edit paint: Paint, point: Vec2, chosen: Kind) {
  at = point - shelf.home
  if box(at, vec2(0, -4), vec2(24, 12), 0) > 0 { return }
  paint.wash(rgb(0, 0.005, 0.01), smoothstep(2.5, -1, box(at, vec2(0.6, 2), vec2(20, 1), 1)) * 0.55)
  paint_jar(edit paint, point, jar_of(:yellow), rgb(0.5, 0.26, 0.025), chosen == :yellow)
  paint_jar(edit paint, point, jar_of(:red), rgb(0.3, 0.035, 0.02), chosen == :red)
  paint_jar(edit paint, point, jar_of(:purple), rgb(0.13, 0.06, 0.27), chosen == :purple)
  board = box(at, Vec2.zero(), vec2(20, 0.8), 0.3)
  paint.fill(board, rounded(rgb(0.26, 0.11, 0.04), board, 0.6))
}

// The jar of the kind that's in the pan has a bright line round it.
fn paint_jar(edit paint: Paint, point: Vec2, jar: Jar, corn: Rgb, is_chosen: Bool) {
  (at, half) = (point - jar.foot, jar.half)
  glass = box(at, vec2(0, -half.y), half, 1.6)
  paint.wash(
    rgb(0.25, 0.4, 0.42),
    paint.coverage(glass) * (0.12 + 0.4 * smoothstep(-0.5, 0, glass)),
  )
  level = -half.y * 1.45 + noise(at * 1.2) * 0.6
  grid = at.rotate(vec2(0.95, 0.55)) + noise(at * 0.7) * 0.8
  grain = smoothstep(0.62, 0.2, (grid.map(fract) - 0.5).length())
  paint.fill(max(glass + 0.45, level - at.y), rounded(corn, glass, 3) * (0.3 + grain * 0.9))
  paint.wash(
    rgb(1, 1, 1),
    paint.coverage(box(at, vec2(half.x * 0.55, -half.y), vec2(0.3, half.y * 0.6), 0.3)) * 0.16,
  )
  cap = box(at, vec2(0, -half.y * 2 - cap_height + 0.8), vec2(half.x * 0.8, 0.8), 0.3)
  paint.fill(cap, rounded(rgb(0.4, 0.28, 0.1), cap, 0.7))
  if is_chosen {
    paint.fill(abs(min(glass, cap) - 0.6) - 0.3, rgb(1.3, 1.05, 0.5))
  }
}

// The wire hangs in swags, with five bulbs to each.
fn wire_y(x: F32) -> F32 { -71 - 5.5 * (modulo(x + 8, 56) / 28 - 1).powi(2) }

fn paint_string_of_lights(edit paint: Paint, at: Vec2, time: F32) {
  if abs(at.y + 72) > 18 { return }
  paint.fill(abs(at.y - wire_y(at.x)) - 0.14, rgb(0.004, 0.008, 0.008))
  for step in -1..=1 {
    bulb = floor((at.x + 8) / 11.2) + F32(step)
    x = (bulb + 0.5) * 11.2 - 8
    from_socket = at - vec2(x, wire_y(x))
    shine = rgb(1, 0.42 + scatter(bulb) * 0.22, 0.12) * (1 + 0.2 * sin(time * 1.3 + bulb * 2.4))
    glass = taper(from_socket, vec2(0, 1.2), vec2(0, 2.2), 0.45, 0.9)
    paint.fill(glass, shine * mix(1, 3.5, smoothstep(0, -0.8, glass)))
    paint.fill(box(from_socket, vec2(0, 0.45), vec2(0.45, 0.6), 0.2), rgb(0.006, 0.008, 0.008))
    distance = (from_socket - vec2(0, 2)).length()
    paint.glow(shine * (0.4 * exp(-distance * 0.48) * smoothstep(15, 8, distance)))
  }
}
