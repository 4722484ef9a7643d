// The burner, which slides along a rail under the pan.
import shading { Vec2, clamp, exp, mix, saturate, smoothstep }
import ./physics/physics { tick_seconds }

pub const stove_x: F32 = -16
pub const burner_y: F32 = -11
pub const travel: F32 = 19

// `strength` runs from 0, which is off, to 1. It and `x` ease toward what was last asked for.
pub type Flame {
  pub readonly x: F32 = stove_x,
  pub readonly strength: F32 = 0.6,
  pub readonly wanted_x: F32 = stove_x,
  pub readonly wanted_strength: F32 = 0.6,
}

pub fn Flame.new() -> Flame { Flame {} }

pub fn Flame.slide_to(edit self, x: F32) {
  @wanted_x = clamp(x, stove_x - travel, stove_x + travel)
}

pub fn Flame.turn_to(edit self, strength: F32) { @wanted_strength = saturate(strength) }

pub fn Flame.tick(edit self) {
  @x = mix(@x, @wanted_x, 14 * tick_seconds)
  @strength = mix(@strength, @wanted_strength, 8 * tick_seconds)
}

// How much of a full flame's heat reaches a point, from 0 to 1.
pub fn Flame.heat_at(self, point: Vec2) -> F32 {
  sideways = (point.x - @x) / 19
  @strength * exp(-sideways * sideways) * smoothstep(32, 13, burner_y - point.y)
}
