// How puffs look.
import shading {
  Quad, Rgb, Vec2, abs, cos, direction, exp, mix, noise, rgb, smoothstep, sqrt, vec2,
}
import ./paint { Light, Paint }
import /site/src/puffs { Puff }

fn radius(puff: Puff) -> F32 {
  match puff.form {
    :flash => mix(3, 7.5, sqrt(puff.age))
    :chaff => 0.45
    :steam => mix(1.5, 7, puff.age)
    :smoke => mix(2, 11, puff.age)
  }
}

pub fn quad(puff: Puff) -> Quad { Quad.square(puff.at, radius(puff)) }

pub fn picture(puff: Puff, point: Vec2, light: Light) -> Paint {
  var paint = light.blank()
  at = (point - puff.at) / radius(puff)
  match puff.form {
    :flash => paint.glow(starburst(at, puff))
    :chaff =>
      paint.wash(rgb(0.8, 0.4, 0.06), smoothstep(0.8, 0.4, at.length()) * (1 - puff.age.powi(3)))
    :steam => paint.wash(rgb(0.9, 0.9, 0.88), cloud(at, puff) * 0.12)
    :smoke => paint.wash(rgb(0.3, 0.28, 0.27), cloud(at, puff) * 0.75)
  }

  paint
}

// A bright core, and a ring of rays that flies out from it.
fn starburst(at: Vec2, puff: Puff) -> Rgb {
  rays = smoothstep(0.7, 0.95, cos(at.y.atan2(at.x) * 8 + puff.luck * 9))
  ring = smoothstep(0.2, 0.1, abs(at.length() - 0.75))
  core = exp(-at.length_squared() * 7) * smoothstep(1, 0.7, at.length()) * (1 - puff.age)
  rgb(1, 0.7, 0.25) * ((core + rays * ring * 1.3) * (1 - puff.age))
}

fn cloud(at: Vec2, puff: Puff) -> F32 {
  billow = noise(at.rotate(direction(puff.luck * 6)) * 1.8 + vec2(puff.luck * 40, puff.age * 3))
  smoothstep(1, 0.1, at.length()) * billow * smoothstep(0, 0.3, puff.age)
    * smoothstep(1, 0.3, puff.age)
}
