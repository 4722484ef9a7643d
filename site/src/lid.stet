// The glass lid. It's a body like any other, which is only pulled toward where it's wanted. So the
// pan stops it, pops rattle it, and a rising heap can lift it right off.
import math { pi, tau }
import shading { Vec2, abs, clamp, mix, sin, vec2 }
import ./pan
import ./physics/body { Body, limit }
import ./physics/physics { tick_seconds }
import ./physics/vessel { Vessel, wall_radius }

// These are measured from the middle of the lid's brim.
pub const brim = vec2(35, 0)
pub const knob = vec2(0, -10.5)

pub const right_half = [
  vec2(4, -6.5),
  vec2(12, -5.8),
  vec2(19, -4.4),
  vec2(25, -2.5),
  vec2(29.5, 0),
  brim,
]

// Where a closed lid lies, as seen from the pan.
const seat = vec2(0, pan.rim.y - 2 * wall_radius)

pub data Pose { at: Vec2, angle: F32 }

pub const aside = Pose { at: vec2(-44, -57), angle: -0.35 }

// A lid whose ends are both about this near to being over their places can come straight down.
const lined_up = 6.0

// The dome has room for the top of a heap that stands this far above the brim.
const headroom = 3.0

// A lid that's sent aside by a pour, or sent to the pan, passes in front of the corn on its way, or
// it would rake the heap off the pan.
type Errand = making_way | going_on

// `held` is where a hand holds the lid, or none if it's been left on the pan. `grip` eases from 0
// to 1 as the hand takes it. An errand lasts until the lid is aside or straight above the heap, or
// a hand has sent it somewhere else.
pub type Lid {
  pub vessel: Vessel,
  pub readonly held: Pose? = aside,
  pub readonly grip: F32 = 1,
  errand: Errand? = none,
}

pub fn Lid.new() -> Lid {
  body = Body {
    at: aside.at,
    angle: aside.angle,
    inverse_mass: 1.0 / 16,
    inverse_inertia: 1.0 / 7000,
  }

  Lid { vessel: Vessel.mirrored(body, right_half, 0.15) }
}

// At any angle, the lid's lower edge is kept above the bowl and the bottom of the pan.
pub fn Lid.hold(edit self, pose: Pose) {
  lowest = min(pan.home.y + seat.y, -30 - brim.x * abs(sin(pose.angle)))
  at = vec2(clamp(pose.at.x, -70, 70), clamp(pose.at.y, -72, lowest))
  @held = Pose { at, angle: shortest_turn(pose.angle) }
  @errand = none
}

pub fn Lid.put_on(edit self) {
  if @held is not none { @errand = :going_on }
  @held = none
}

// A lid that hadn't yet reached the pan may still have the heap to cross.
pub fn Lid.take_off(edit self) {
  if @errand is none { @hold(aside) } else { @make_way() }
}

pub fn Lid.make_way(edit self) {
  @hold(aside)
  @errand = :making_way
}

fn Lid.is_aside(self) -> Bool {
  (@vessel.body.at - aside.at).length() + abs(@vessel.body.angle - aside.angle) * brim.x < 1
}

// Whether the lid can come straight down on a heap of this height. One that's still solid has no
// corn through it, however low it is.
fn Lid.is_over_heap(self, pan_body: Body, heap: F32) -> Bool {
  offset = pan_body.to_local(@vessel.body.at) - seat
  is_lined_up = abs(offset.x) < lined_up and abs(@vessel.body.angle) * brim.x < lined_up
  is_lined_up and (@vessel.is_solid or offset.y + heap < headroom)
}

// Where the lid is being held, or else where it lies.
pub fn Lid.pose(self) -> Pose { @held else Pose { at: @vessel.body.at, angle: 0 } }

pub fn Lid.is_near_seat(self, pan_body: Body, distance: F32) -> Bool {
  Pose { at: @vessel.body.at, angle: @vessel.body.angle }.is_near_seat(pan_body, distance)
}

pub fn Pose.is_near_seat(self, pan_body: Body, distance: F32) -> Bool {
  offset = pan_body.to_local(@at) - seat
  offset.length() < distance and abs(@angle) * brim.x < distance
}

pub fn Lid.has_in_dome(self, point: Vec2) -> Bool {
  local = @vessel.body.to_local(point)
  abs(local.x) < brim.x and knob.y < local.y < 0
}

// Whether the glass, the brim, the knob or the mitt is over a point. The dome is nearly a parabola.
pub fn Lid.covers(self, point: Vec2) -> Bool {
  local = @vessel.body.to_local(point)
  top = min(local.x * local.x / 140 - 6.7, 0) - wall_radius
  is_on_glass = abs(local.x) < brim.x + wall_radius and top < local.y < wall_radius
  is_on_knob = abs(local.x) < 3.4 and knob.y - 1.7 < local.y < 0
  is_on_mitt = @grip > 0.5 and -11.6 < local.x < 3.4 and -5.5 < local.y - knob.y < 3.4
  is_on_glass or is_on_knob or is_on_mitt
}

// Pulls the lid for the coming tick. The physics then moves it. `heap` is how far the corn stands
// above the pan's rim. While the scoop pours, the lid stops nothing, and waits to go on.
pub fn Lid.steer(edit self, pan_body: Body, heap: F32, is_scoop_pouring: Bool) {
  @vessel.body.angle = shortest_turn(@vessel.body.angle)
  if @errand == :going_on and @is_over_heap(pan_body, heap) { @errand = none }
  @vessel.is_solid = @errand is none and not is_scoop_pouring

  // This comes second, since a pour that's still going on sends the lid aside again in each tick.
  if @errand == :making_way and @is_aside() { @errand = none }

  is_resting = @held is none and @is_near_seat(pan_body, 20)
  @grip = mix(@grip, if is_resting { 0 } else { 1 }, 10 * tick_seconds)

  // The lid stays high while it has far to turn, or the rim would be in its way.
  var goal = @goal(pan_body, heap, is_scoop_pouring)
  turn = shortest_turn(goal.angle - @vessel.body.angle)
  if not is_resting {
    goal.at.y = min(goal.at.y, mix(goal.at.y, -76, min(abs(turn), 1)))
  }

  edit body = @vessel.body
  carried = if @held is none { pan_body.velocity } else { Vec2.zero() }
  var pull = limit(carried + limit((goal.at - body.at) * 9, 130) - body.velocity, 40)
  twist = clamp(turn * 9, -4, 4) - body.spin

  // A resting lid has only its own weight to stay down with.
  most_twist: F32 = if is_resting { 0.06 } else { 1 }
  if is_resting { pull.y = min(pull.y, 3) }
  body.velocity += pull
  body.spin += clamp(twist, -most_twist, most_twist)
}

// A lid that's put on makes for the top of the heap. Then it aims a little below its seat, so that
// it bears down on the rim.
fn Lid.goal(self, pan_body: Body, heap: F32, is_scoop_pouring: Bool) -> Pose {
  if @held is some(pose) { return pose }
  if is_scoop_pouring { return aside }
  rise = if @errand == :going_on { heap } else { 0 }
  Pose { at: pan_body.to_world(seat + vec2(0, 1 - rise)), angle: pan_body.angle }
}

// The same angle, from -pi to pi. A half turn keeps its sign.
fn shortest_turn(angle: F32) -> F32 {
  if abs(angle) <= pi { angle } else { angle - (angle / tau).round() * tau }
}
