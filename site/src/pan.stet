// The pan: how it follows a hand, and how heat spreads through its metal.
import shading { Vec2, clamp, mix, saturate, sin, smoothstep, vec2 }
import ./flame { Flame, stove_x }
import ./physics/body { Body, limit }
import ./physics/physics { tick_seconds }
import ./physics/vessel { Vessel, wall_radius }

// Where the middle of the pan's bottom is when it stands on the stove.
pub const home = vec2(stove_x, -24)

// The right end of the rim, from the middle of the bottom.
pub const rim = vec2(32, -15)
pub const right_half = [vec2(22, 0), vec2(25.5, -1.6), vec2(28, -5.5), rim]

// The pan has room to slide this far toward the bowl. It can only go farther by tipping.
pub const tipping_from: F32 = 9

// Carried this far toward the bowl, the pan has tipped right over it.
pub const pouring_offset = vec2(41, 0)

// Serving goes on beyond where a hand can carry the pan. That last stretch only lifts and tips it a
// little more, so that the heap in the bowl can't dam the last pieces.
const serving_offset = pouring_offset + vec2(3, 0)

// The metal is divided into strips from left to right, and each has its own temperature.
pub const strips = 32

// In each tick, a mitt fades in or out by this share of what's left.
pub const mitt_fade: F32 = 10 * tick_seconds

const room_degrees = 20.0
const shaking_seconds = 1.5

// `offset` is how far the hand has carried the pan from home. `jolt` is how hard its contents are
// being thrown about, and `mitt_opacity` rises while it's held. Both run from 0 to 1.
pub type Pan {
  pub vessel: Vessel,
  pub readonly degrees: [F32; strips] = [room_degrees; strips],
  pub readonly jolt: F32 = 0,
  pub readonly mitt_opacity: F32 = 0,
  pub readonly offset: Vec2 = Vec2.zero(),
  offset_velocity: Vec2 = Vec2.zero(),
  wanted_offset: Vec2 = Vec2.zero(),
  shaking_left: F32 = 0,
}

pub fn Pan.new() -> Pan {
  Pan { vessel: Vessel.mirrored(Body { at: home }, right_half, 0.2) }
}

pub fn Pan.carry(edit self, offset: Vec2) {
  @wanted_offset = vec2(clamp(offset.x, -12, pouring_offset.x), clamp(offset.y, -20, 0))
}

pub fn Pan.serve(edit self) { @wanted_offset = serving_offset }

fn Pan.is_served(self) -> Bool { @wanted_offset == serving_offset }

pub fn Pan.shake(edit self) {
  if @shaking_left == 0 { @shaking_left = shaking_seconds }
}

pub fn Pan.is_tipped(self) -> Bool { @vessel.body.angle > 0.08 }

// Whether the pan, apart from its handle, is over a point.
pub fn Pan.covers(self, point: Vec2) -> Bool {
  @vessel.holds(point, 0)
    or @vessel.walls().any(wall => (wall.nearest(point) - point).length() < wall_radius)
}

// A pour begins as soon as the pan is sent far enough to tip, and lasts until it's level again.
pub fn Pan.is_pouring(self) -> Bool { @wanted_offset.x > tipping_from or @is_tipped() }

// Sets the pan's velocity for the coming tick. The physics then moves it. Neither the pan nor the
// scoop can push the other, so under the scoop the pan only slides, and doesn't rise or tip.
pub fn Pan.steer(edit self, is_under_scoop: Bool) {
  on_stove = vec2(min(@wanted_offset.x, tipping_from), 0)
  @follow(if is_under_scoop { on_stove } else { @wanted_offset })

  // Serving stops a shake in mid-swing, since there's no lid to hold the heap in any more.
  if not @is_served() { @shaking_left = max(@shaking_left - tick_seconds, 0) }
  is_held = @shaking_left > 0 or @offset.length() > 0.2
  @mitt_opacity = mix(@mitt_opacity, if is_held { 1 } else { 0 }, mitt_fade)

  // The pan rises as it tips, so that its lip stays just over the bowl.
  last_stretch = max(@offset.x - pouring_offset.x, 0)
  angle = smoothstep(tipping_from, pouring_offset.x, @offset.x) * 1.45 + last_stretch * 0.025
  lift = max(max(-@offset.y, sin(angle) * 45), 0) + last_stretch
  goal = home + vec2(@offset.x - last_stretch, -lift) + shake_offset(@shaking_left)

  last_velocity = @vessel.body.velocity
  @vessel.body.aim(goal, angle, tick_seconds)
  @jolt = saturate((@vessel.body.velocity - last_velocity).length() / 6)
}

// The pan is quick over the stove. It's slow once it tips or is bound for the bowl, when a jerk
// would slop the corn over the back.
fn Pan.follow(edit self, wanted: Vec2) {
  is_bound_for_bowl = wanted.x == pouring_offset.x
  care = if is_bound_for_bowl {
    1
  } else {
    smoothstep(tipping_from - 3, tipping_from + 5, @offset.x)
  }

  top_speed = if @is_served() { @serving_speed() } else { mix(85, 17, care) }
  wanted_velocity = limit((wanted - @offset) * 11, top_speed)
  @offset_velocity = @offset_velocity.mix(wanted_velocity, 0.4)
  is_sliding = max(@offset.x, wanted.x) <= tipping_from
  @offset += @offset_velocity * tick_seconds

  // A quick slide mustn't overshoot into a tip.
  if is_sliding { @offset.x = min(@offset.x, tipping_from) }
}

// A served pan gathers speed gently, so that its heap doesn't slide off the back. It slows down as
// the heap gives way, so that the corn doesn't overshoot the bowl.
fn Pan.serving_speed(self) -> F32 {
  min(@offset_velocity.length() + 0.4, mix(20, 8, smoothstep(25, 31, @offset.x)))
}

fn shake_offset(seconds_left: F32) -> Vec2 {
  vigor = smoothstep(0, 0.3, min(seconds_left, shaking_seconds - seconds_left))
  swing = sin(seconds_left * 24)
  vec2(swing * 1.7, swing * swing * -0.3) * vigor
}

// The temperature of the strip that's under a point on the stage.
pub fn Pan.degrees_at(self, point: Vec2) -> F32 {
  across = (@vessel.body.to_local(point).x / rim.x + 1) / 2
  @degrees[(across * F32(strips)).to_int_clamped(0, strips - 1)]
}

// Each strip gains heat from the flame, shares it with its neighbors, and loses it to the room.
pub fn Pan.warm(edit self, flame: Flame) {
  before = @degrees
  for strip, edit degrees in @degrees {
    at = @vessel.body.to_world(vec2((F32(2 * strip + 1) / F32(strips) - 1) * rim.x, 0))
    neighbors = before[max(strip - 1, 0)] + before[min(strip + 1, strips - 1)]
    gain = flame.heat_at(at) * 92 + (neighbors - 2 * degrees) * 9 + (room_degrees - degrees) * 0.13
    degrees += gain * tick_seconds
  }
}

pub fn Pan.hottest(self) -> F32 { @degrees.max() else room_degrees }
