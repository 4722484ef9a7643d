// Keeps bodies from passing through each other, by trading impulses wherever they touch.
import shading { Vec2, clamp }
import ./body { Body }

const passes = 6

// Bodies may overlap by `slack`, which keeps a pile from trembling. A deeper overlap is undone at
// no more than `fastest_escape`.
const slack = 0.03
const fastest_escape = 30.0

const bounciness = 0.3
const slowest_bounce = 25.0

// Where two shapes are nearest. `normal` points from the second to the first, and `gap` is negative
// if they overlap.
pub data Approach { at: Vec2, normal: Vec2, gap: F32 }

// `push` is along a contact's normal, and `rub` is the friction across it.
data Impulse { push: F32 = 0, rub: F32 = 0 }

// `first` and `second` are positions in a list of bodies. `key` is the same from step to step for
// as long as the same two shapes touch.
pub type Contact {
  key: Int,
  pub readonly first: Size,
  pub readonly second: Size,
  pub readonly gap: F32,
  normal: Vec2,
  first_arm: Vec2,
  second_arm: Vec2,
  push_give: F32,
  rub_give: F32,
  friction: F32,
  parting_speed: F32,
  impulse: Impulse = Impulse {},
}

// The impulses that one step ended with, by their contacts' keys.
pub type Memory { impulses: Map<Int, Impulse> = Map() }

pub fn Memory.new() -> Memory { Memory {} }

// Collects one step's contacts and settles them. Each step starts from its memory of the last,
// which is what lets a deep pile stand still after so few passes.
pub type Solver {
  pub readonly bodies: List<Body>,
  pub readonly contacts: List<Contact> = [],
  seconds: F32,
  last_step: Memory,
}

pub fn Solver.new(take bodies: List<Body>, seconds: F32, take last_step: Memory) -> Solver {
  Solver { bodies, seconds, last_step }
}

pub fn Solver.memory(self) -> Memory {
  Memory { impulses: Map.of(@contacts, contact => (contact.key, contact.impulse)) }
}

// At least one of the two bodies has to be one that can be pushed.
pub fn Solver.add(edit self, key: Int, first: Size, second: Size, near: Approach, friction: F32) {
  (a, b) = (@bodies[first], @bodies[second])
  (first_arm, second_arm) = (near.at - a.at, near.at - b.at)
  across = near.normal.perpendicular()
  closing_speed = (b.velocity_at(second_arm) - a.velocity_at(first_arm)).dot(near.normal)
  @contacts.push(Contact {
    key,
    first,
    second,
    gap: near.gap,
    normal: near.normal,
    first_arm,
    second_arm,
    push_give: a.give(first_arm, near.normal) + b.give(second_arm, near.normal),
    rub_give: a.give(first_arm, across) + b.give(second_arm, across),
    friction,
    parting_speed: least_parting_speed(near.gap, closing_speed, @seconds),
    impulse: @last_step.impulses.get(key) else Impulse {},
  })
}

// Shapes that are still apart may close their gap in this step, but no more. So a fast piece can't
// skip through a thin wall.
fn least_parting_speed(gap: F32, closing_speed: F32, seconds: F32) -> F32 {
  if closing_speed > slowest_bounce and closing_speed * seconds > gap {
    closing_speed * bounciness
  } else if gap > 0 {
    -gap / seconds
  } else {
    clamp((-gap - slack) * 0.2 / seconds, 0, fastest_escape)
  }
}

pub fn Solver.settle(edit self) {
  for contact in @contacts {
    contact.apply(edit @bodies, contact.impulse.push, contact.impulse.rub)
  }

  for _ in 0..passes {
    for edit contact in @contacts { contact.correct(edit @bodies) }
  }
}

// A contact can push but never pull, and rubs only as hard as it pushes.
fn Contact.correct(edit self, edit bodies: [Body]) {
  motion = bodies[@first].velocity_at(@first_arm) - bodies[@second].velocity_at(@second_arm)
  push = max(@impulse.push + (@parting_speed - motion.dot(@normal)) / @push_give, 0)
  full_rub = @impulse.rub - motion.dot(@normal.perpendicular()) / @rub_give
  rub = clamp(full_rub, -push * @friction, push * @friction)
  @apply(edit bodies, push - @impulse.push, rub - @impulse.rub)
  @impulse.push = push
  @impulse.rub = rub
}

inline fn Contact.apply(self, edit bodies: [Body], push: F32, rub: F32) {
  impulse = @normal * push + @normal.perpendicular() * rub
  bodies[@first].push(@first_arm, impulse)
  bodies[@second].push(@second_arm, -impulse)
}
