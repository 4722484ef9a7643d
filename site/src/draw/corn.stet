// How kernels and popped pieces look.
import shading {
  Quad, Rgb, Vec2, Vec3, direction, fract, mix, noise, rgb, saturate, smoothstep, sqrt, vec2, vec3,
}
import ./paint { Light, Paint }
import ./shapes { taper }
import /site/src/kernel { Kernel, most_scorch, room_heat, scorched_at }
import /site/src/kind { Kind }
import /site/src/physics/piece { Disc, Piece }

const toward_lamp = vec3(-0.3, -0.62, 0.72)

// A hull goes from the first color to the second as it heats.
table hull_colors(kind: Kind) -> (Rgb, Rgb) {
  :yellow => (rgb(1, 0.56, 0.04), rgb(1.25, 0.24, 0.015))
  :red    => (rgb(0.55, 0.02, 0.02), rgb(1.9, 0.1, 0.06))
  :purple => (rgb(0.24, 0.07, 0.62), rgb(1.2, 0.2, 1))
}

// `hull` is the kernel's color at its present heat. `dryness`, `scorch` and `puff` all run from 0
// to 1.
pub data Corn {
  at: Vec2,
  angle: F32,
  scale: F32 = 1,
  lobes: [Disc; 3],
  puff: F32,
  hull: Rgb,
  dryness: F32,
  scorch: F32,
}

pub fn Corn.new(piece: Piece, kernel: Kernel, kind: Kind) -> Corn {
  (cold, hot) = hull_colors(kind)
  readiness = saturate(F32(kernel.heat - room_heat) / F32(kernel.bursting_heat - room_heat))
  Corn {
    at: piece.body.at,
    angle: piece.body.angle,
    lobes: [piece.lobe(0), piece.lobe(1), piece.lobe(2)],
    puff: piece.puff,
    hull: cold.mix(hot, readiness.powi(3)),
    dryness: smoothstep(1500, 0, F32(kernel.moisture)),
    scorch: F32(kernel.scorch) / F32(most_scorch),
  }
}

pub fn Corn.quad(self) -> Quad { Quad.square(@at, mix(1.3, 2.9, @puff) * @scale) }

pub fn Corn.picture(self, point: Vec2, light: Light) -> Paint {
  var paint = light.blank()
  paint.pixel_size /= @scale
  unturn = direction(-@angle)
  at = (point - @at).rotate(unturn) / @scale
  lamp = Vec3.of(toward_lamp.xy().rotate(unturn), toward_lamp.z)
  if @puff > 0 { @paint_popped(edit paint, at, lamp) } else { @paint_kernel(edit paint, at, lamp) }
  paint.shine(light.at(point))
  paint
}

// A glossy teardrop, which goes dull when it has dried out.
fn Corn.paint_kernel(self, edit paint: Paint, at: Vec2, lamp: Vec3) {
  distance = taper(at, vec2(-0.1, 0), vec2(0.55, 0), 0.6, 0.24)
  facing = saturate(dome(at / 0.8).dot(lamp))
  hull = @hull.mix(rgb(0.27, 0.12, 0.04), @dryness)
  tipped = hull.mix(rgb(0.95, 0.8, 0.5), smoothstep(0.35, 0.8, at.x) * 0.8)
  paint.wash(rgb(0.03, 0.01, 0), smoothstep(0.2, -0.1, distance) * 0.7)
  paint.fill(
    distance,
    tipped * (0.35 + 0.75 * facing)
      + rgb(1, 0.9, 0.7) * (facing.powi(24) * mix(0.7, 0.1, @dryness)),
  )
}

// A cluster of puffs, with butter in its creases and sometimes a scrap of hull.
fn Corn.paint_popped(self, edit paint: Paint, at: Vec2, lamp: Vec3) {
  luck = fract(@lobes[0].radius * 91)
  crinkle = noise(at * 2.6 + luck * 50)
  top = @highest_puff(at, (crinkle - 0.5) * 0.24)
  facing = saturate(top.normal.dot(lamp) * 0.6 + 0.42 + (crinkle - 0.5) * 0.14)
  crease = smoothstep(0.3, 0, top.height - top.next_height)

  butter = saturate(crease * 0.45 + smoothstep(1.1, 0.1, at.length()) * 0.4 + luck * luck * 0.35)
  flesh = rgb(1.05, 1, 0.88).mix(rgb(1, 0.7, 0.16), butter)
  lit = flesh * rgb(0.5, 0.3, 0.13).mix(rgb(1.06, 1.06, 1.06), facing * (1 - crease * 0.22))
  hull = smoothstep(0.5, 0.8, crease) * smoothstep(0.75, 0.5, (at + @lobes[1].at * 0.6).length())
    * smoothstep(0.45, 0.55, luck)
  color = lit.mix(rgb(0.3, 0.1, 0.015), hull) * toasting(@scorch, crinkle)

  paint.wash(rgb(0.05, 0.02, 0), smoothstep(0.4, -0.15, top.distance) * 0.55)
  paint.fill(top.distance, color)
}

// A piece is only golden while it's still perfect, and clearly brown once it counts as scorched.
fn toasting(scorch: F32, blotch: F32) -> Rgb {
  limit = F32(scorched_at) / F32(most_scorch)
  golden = rgb(1, 1, 1).mix(rgb(0.95, 0.72, 0.38), saturate(scorch / limit))
  browned = golden.mix(rgb(0.4, 0.17, 0.055), smoothstep(limit * 0.85, limit, scorch))
  browned.mix(rgb(0.09, 0.05, 0.035), smoothstep(limit, 1.1, scorch * (0.6 + blotch * 0.8)))
}

// What shows at one point of a cluster of balls. A crease is where the top two are level.
data Cluster {
  distance: F32 = 9,
  height: F32 = -9,
  next_height: F32 = -9,
  normal: Vec3 = vec3(0, 0, 1),
}

fn Corn.highest_puff(self, at: Vec2, swelling: F32) -> Cluster {
  var cluster = Cluster {}
  for lobe in @lobes {
    cluster = cluster.with_ball(at - lobe.at, lobe.radius + swelling, 0)
    bud = lobe.at.rotate(direction(fract(lobe.radius * 57) * 2 - 1))
      * (0.6 + fract(lobe.radius * 71))
    cluster = cluster.with_ball(
      at - bud,
      lobe.radius * 0.62 + swelling,
      fract(lobe.radius * 33) * 0.6 - 0.1,
    )
  }

  cluster
}

fn Cluster.with_ball(self, from_center: Vec2, radius: F32, lift: F32) -> Cluster {
  distance = from_center.length() - radius
  normal = dome(from_center / radius)
  height = if distance < 0 { normal.z * radius + lift } else { -1 - distance }
  Cluster {
    distance: min(@distance, distance),
    height: max(@height, height),
    next_height: max(@next_height, min(@height, height)),
    normal: if height > @height { normal } else { @normal },
  }
}

// Which way a ball of radius 1 faces, at a point that's measured from its center.
fn dome(at: Vec2) -> Vec3 {
  Vec3.of(at, sqrt(max(1 - at.length_squared(), 0))).normalize_or_zero()
}
