// The glass lid. It's a body like any other, which is only pulled toward where it's wanted. So the
// pan stops it, pops rattle it, and a rising heap can lift it right off.
import math { pi, tau }
import shading { Vec2, abs, clamp, mix, sin, vec2 }
import ./pan
import ./physics/body { Body, limit }
import ./physics/vessel { Vessel, wall_radius }

// These are measured from the middle of the lid's brim.
pub const brim = vec2(35, 0)
pub const knob = vec2(0, -10.5)

pub const right_half = [
  vec2(4, -6.5),
  vec2(12, -5.8),
  vec2(19, -4.4),
  vec2(25, -2.5),
  vec2(29.5, 0),
  brim,
]

// Where a closed lid lies, as seen from the pan.
const seat = vec2(0, pan.rim.y - 2 * wall_radius)

pub data Pose { at: Vec2, angle: F32 }

pub const aside = Pose { at: vec2(-44, -57), angle: -0.35 }

// `mitt_opacity` eases from 0 to 1 as the hand takes the lid.
pub type Lid { pub vessel: Vessel, pub readonly mitt_opacity: F32 = 1, state: State = :held(aside) }

pub fn Lid.new() -> Lid {
  body = Body {
    at: aside.at,
    angle: aside.angle,
    inverse_mass: 1.0 / 16,
    inverse_inertia: 1.0 / 7000,
  }

  Lid { vessel: Vessel.mirrored(body, right_half, 0.15) }
}

// ## What the lid is doing

type State =
  // It stays in this pose, even after the hand has let go.
  | held(Pose)
  // It's on its way to a place that's straight above the heap.
  | going_on
  // It's coming straight down from there, or lying on the pan or the heap.
  | on_pan
  // It's on its way aside, and may have the heap to cross.
  | making_way
  // It has made way, and is held there from the next tick in which the pan isn't pouring.
  | standing_aside

// What corn is being poured from.
pub type Pouring = nothing | scoop | pan

// A lid that goes by itself passes in front of the corn, or it would rake the heap off the pan.
table stops_corn(state: State, pouring: Pouring) -> Bool {
  :held(_)        | :nothing       => true
  :going_on       | :nothing       => false
  :on_pan         | :nothing       => true
  :making_way     | :nothing       => false
  :standing_aside | :nothing       => false
  _               | :scoop or :pan => false
}

// At any angle, the lid's lower edge is kept above the bowl and the bottom of the pan.
pub fn Lid.hold(edit self, pose: Pose) {
  lowest = min(pan.home.y + seat.y, -30 - brim.x * abs(sin(pose.angle)))
  at = vec2(clamp(pose.at.x, -70, 70), clamp(pose.at.y, -72, lowest))
  @state = :held(Pose { at, angle: shortest_turn(pose.angle) })
}

pub fn Lid.put_on(edit self) {
  if @state is not :on_pan { @state = :going_on }
}

// A lid that's passing in front of the corn goes on doing so, since it may be half way through it.
pub fn Lid.take_off(edit self) {
  @state = match @state {
    :going_on | :making_way => :making_way
    :held(_) | :on_pan | :standing_aside => :held(aside)
  }
}

// How the state changes by itself, from one tick to the next.
fn Lid.next_state(self, pan_body: Body, heap: F32, pouring: Pouring) -> State {
  if pouring is :pan or @state is :making_way {
    return if @is_aside() { :standing_aside } else { :making_way }
  }

  match @state {
    :standing_aside => :held(aside)
    :going_on if @is_over_heap(pan_body, heap) => :on_pan
    else => @state
  }
}

// Whether the lid has been sent to the pan, even if it isn't there yet.
pub fn Lid.is_put_on(self) -> Bool { @state is :going_on | :on_pan }

// Gets the lid ready for the coming tick. The physics then moves it. `heap` is how far the corn
// stands above the pan's rim.
pub fn Lid.steer(edit self, pan_body: Body, heap: F32, pouring: Pouring) {
  @vessel.body.angle = shortest_turn(@vessel.body.angle)
  @state = @next_state(pan_body, heap, pouring)

  // These three follow from the state, and not from each other.
  @vessel.is_solid = stops_corn(@state, pouring)
  @mitt_opacity = mix(@mitt_opacity, if @is_resting(pan_body) { 0 } else { 1 }, pan.mitt_fade)
  @pull_toward(@goal(pan_body, heap, pouring), pan_body)
}

// ## Where it is

// How near to its seat the lid has to be to keep the steam in, to go on when it's dropped, and to
// be left to its own weight.
const closed_within = 2.0
const drops_on_within = 13.0
const rests_within = 20.0

// A lid whose ends are both about this near to being over their places can come straight down.
const lined_up = 6.0

// The dome has room for the top of a heap that stands this far above the brim.
const headroom = 3.0

// Where the lid is being held, or else where it lies.
pub fn Lid.pose(self) -> Pose {
  match @state {
    :held(pose) => pose
    :making_way | :standing_aside => aside
    :going_on | :on_pan => Pose { at: @vessel.body.at, angle: 0 }
  }
}

pub fn Lid.is_closed(self, pan_body: Body) -> Bool { @is_near_seat(pan_body, closed_within) }

// This goes by where the hand has put the lid, since the lid itself lags behind.
pub fn Lid.would_drop_on(self, pan_body: Body) -> Bool {
  @pose().is_near_seat(pan_body, drops_on_within)
}

fn Lid.is_resting(self, pan_body: Body) -> Bool {
  @is_put_on() and @is_near_seat(pan_body, rests_within)
}

fn Lid.is_near_seat(self, pan_body: Body, distance: F32) -> Bool {
  Pose { at: @vessel.body.at, angle: @vessel.body.angle }.is_near_seat(pan_body, distance)
}

fn Pose.is_near_seat(self, pan_body: Body, distance: F32) -> Bool {
  offset = pan_body.to_local(@at) - seat
  offset.length() < distance and abs(@angle) * brim.x < distance
}

fn Lid.is_aside(self) -> Bool {
  (@vessel.body.at - aside.at).length() + abs(@vessel.body.angle - aside.angle) * brim.x < 1
}

// Whether the lid can come straight down on a heap of this height. One that stopped corn in the
// last tick has none through it, however low it is.
fn Lid.is_over_heap(self, pan_body: Body, heap: F32) -> Bool {
  offset = pan_body.to_local(@vessel.body.at) - seat
  is_lined_up = abs(offset.x) < lined_up and abs(@vessel.body.angle) * brim.x < lined_up
  is_lined_up and (@vessel.is_solid or offset.y + heap < headroom)
}

pub fn Lid.has_in_dome(self, point: Vec2) -> Bool {
  local = @vessel.body.to_local(point)
  abs(local.x) < brim.x and knob.y < local.y < 0
}

// Whether the glass, the brim, the knob or the mitt is over a point. The dome is nearly a parabola.
pub fn Lid.covers(self, point: Vec2) -> Bool {
  local = @vessel.body.to_local(point)
  top = min(local.x * local.x / 140 - 6.7, 0) - wall_radius
  is_on_glass = abs(local.x) < brim.x + wall_radius and top < local.y < wall_radius
  is_on_knob = abs(local.x) < 3.4 and knob.y - 1.7 < local.y < 0
  is_on_mitt = @mitt_opacity > 0.5 and -11.6 < local.x < 3.4 and -5.5 < local.y - knob.y < 3.4
  is_on_glass or is_on_knob or is_on_mitt
}

// ## How it's pulled

// The lid aims to move and turn at `eagerness` times what it has left to go, up to these limits.
const eagerness = 9.0
const top_speed = 130.0
const top_spin = 4.0

// The most that one tick changes its speed and its spin by.
const strongest_pull = 40.0
const strongest_twist: F32 = 1

// A resting lid has only its own weight to stay down and level with.
const weight_pull = 3.0
const weight_twist: F32 = 0.06

// The lid stays this high while it has far to turn, or the rim would be in its way.
const turning_y = -76.0

// A lid that's put on aims this far too low, so that it bears down.
const bearing_down = 1.0

// While the scoop pours, a lid that's put on waits aside.
fn Lid.goal(self, pan_body: Body, heap: F32, pouring: Pouring) -> Pose {
  if not @is_put_on() { return @pose() }
  if pouring is :scoop { return aside }
  rise = if @state is :going_on { heap } else { 0 }
  Pose { at: pan_body.to_world(seat + vec2(0, bearing_down - rise)), angle: pan_body.angle }
}

fn Lid.pull_toward(edit self, goal: Pose, pan_body: Body) {
  is_resting = @is_resting(pan_body)
  carried = if @is_put_on() { pan_body.velocity } else { Vec2.zero() }
  edit body = @vessel.body

  turn = shortest_turn(goal.angle - body.angle)
  twist = clamp(turn * eagerness, -top_spin, top_spin) - body.spin
  most_twist = if is_resting { weight_twist } else { strongest_twist }
  body.spin += clamp(twist, -most_twist, most_twist)

  var to = goal.at
  if not is_resting { to.y = min(to.y, mix(to.y, turning_y, min(abs(turn), 1))) }
  wanted_velocity = carried + limit((to - body.at) * eagerness, top_speed)
  var pull = limit(wanted_velocity - body.velocity, strongest_pull)
  if is_resting { pull.y = min(pull.y, weight_pull) }
  body.velocity += pull
}

// The same angle, from -pi to pi. A half turn keeps its sign.
fn shortest_turn(angle: F32) -> F32 {
  if abs(angle) <= pi { angle } else { angle - (angle / tau).round() * tau }
}
