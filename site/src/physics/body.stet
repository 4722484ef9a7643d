// A rigid thing that moves and turns. Lengths are in the stage's units, y runs down from a floor at
// 0, and angles are in radians, clockwise.
import shading { Vec2, direction }

// A body whose inverse mass is 0 goes where it's steered, and nothing can push it.
pub data Body {
  at: Vec2,
  velocity: Vec2 = Vec2.zero(),
  angle: F32 = 0,
  spin: F32 = 0,
  inverse_mass: F32 = 0,
  inverse_inertia: F32 = 0,
}

pub fn Body.to_world(self, local: Vec2) -> Vec2 { @at + local.rotate(direction(@angle)) }

pub fn Body.to_local(self, point: Vec2) -> Vec2 { (point - @at).rotate(direction(-@angle)) }

// Here and below, `arm` reaches from the body's center to a point on it.
pub inline fn Body.velocity_at(self, arm: Vec2) -> Vec2 { @velocity + arm.perpendicular() * @spin }

pub inline fn Body.push(edit self, arm: Vec2, impulse: Vec2) {
  @velocity += impulse * @inverse_mass
  @spin += arm.cross(impulse) * @inverse_inertia
}

// How much speed the point gains in a direction, for each unit of impulse in that direction.
pub inline fn Body.give(self, arm: Vec2, toward: Vec2) -> F32 {
  leverage = arm.cross(toward)
  @inverse_mass + leverage * leverage * @inverse_inertia
}

// Sets the body moving so that it gets to this place and angle in this time.
pub fn Body.aim(edit self, at: Vec2, angle: F32, seconds: F32) {
  @velocity = (at - @at) / seconds
  @spin = (angle - @angle) / seconds
}

pub fn Body.after(self, seconds: F32) -> Body {
  Body { ..self, at: @at + @velocity * seconds, angle: @angle + @spin * seconds }
}

// The same vector, shortened if it's longer than `most`.
pub fn limit(vector: Vec2, most: F32) -> Vec2 { vector * (most / max(vector.length(), most)) }
