// Moves the pieces among the vessels and over the floor, and reports what touches what.
import shading { Vec2, direction, mix, vec2 }
import ./body { Body }
import ./contact { Approach, Memory, Solver }
import ./piece { Disc, Piece, longest_reach, most_lobes }
import ./vessel { Vessel, Wall, wall_radius }

pub const ticks_per_second = 60
pub const tick_seconds: F32 = 1 / F32(ticks_per_second)
const step_seconds: F32 = tick_seconds / 2

// Shapes that are nearer than this count as touching.
const touching_gap: F32 = 0.2

const piece_friction = 0.4
const floor_friction = 0.9

// A flat pile has no holes for a kernel to fall through, as a real one does. So a kernel may slip a
// little way behind a popped piece, and much farther when it's shaken loose.
const nestling_depth = 0.4
const sifting_depth = 1.35

// A vessel is known by its position in the list that `tick` was given.
pub type Surface = piece(Size) | vessel(Size) | floor
pub data Touch { piece: Size, other: Surface }

pub type Physics { memory: Memory = Memory() }

pub fn Physics.new() -> Physics { Physics {} }

// Motion never adds, loses or swaps a piece, and never opens or closes one.
pub spec fn are_same_pieces(before: [Piece], after: [Piece]) -> Bool {
  after.size == before.size and every id in 0..after.size {
    after[id].seed == before[id].seed and after[id].is_open() == before[id].is_open()
  }
}

// A tick is two steps, and what touches in the second is what's reported.
pub fn Physics.tick(edit self, edit pieces: [Piece], edit vessels: [Vessel]) -> List<Touch> {
  claim are_same_pieces(old pieces, pieces)

  _ = @step(edit pieces, edit vessels)
  @step(edit pieces, edit vessels).touches(pieces.size, vessels.size)
}

fn Physics.step(edit self, edit pieces: [Piece], edit vessels: [Vessel]) -> Step {
  claim are_same_pieces(old pieces, pieces)

  for edit piece in pieces { piece.drift(step_seconds) }
  var step = Step(pieces, vessels, replace(edit @memory, Memory()))
  step.meet_neighbors(pieces)
  for index, vessel in vessels { step.meet_vessel(pieces, vessel, pieces.size + index) }
  step.stack_vessels(vessels, pieces.size)
  step.meet_floor(pieces, pieces.size + vessels.size)
  step.solver.settle()

  @memory = step.solver.memory()
  for id, edit piece in pieces { piece.body = step.solver.bodies[id].after(step_seconds) }
  for index, edit vessel in vessels {
    vessel.body = step.solver.bodies[pieces.size + index].after(step_seconds)
    step.stop_at_walls(edit pieces, vessel, pieces.size + index)
  }

  step
}

// The working of one step. The solver's bodies are the pieces, then the vessels, and last the
// floor. `lobes` has `most_lobes` discs for each piece, where they are on the stage.
//
// This is made afresh and not kept in the world, because a page tracks every write to its vars, and
// the solver makes a great many.
type Step { solver: Solver, lobes: List<Disc> }

fn Step.new(pieces: [Piece], vessels: [Vessel], take last_step: Memory) -> Step {
  var lobes = List<Disc>()
  for piece in pieces {
    for index in 0..most_lobes {
      lobe = piece.lobe(index)
      lobes.push(Disc { ..lobe, at: piece.body.to_world(lobe.at) })
    }
  }

  floor = Body { at: Vec2.zero() }
  bodies = pieces.map(piece => piece.body) + vessels.map(vessel => vessel.body) + [floor]
  Step { solver: Solver(bodies, step_seconds, last_step), lobes }
}

// Going from left to right, each piece need only be tried against the next few.
fn Step.meet_neighbors(edit self, pieces: [Piece]) {
  order = List.filled_by(pieces.size, id => id).sorted_by(id => pieces[id].body.at.x)
  for position, first in order {
    reach = pieces[first].reach() + touching_gap
    for second in order[position + 1..] {
      apart = pieces[second].body.at - pieces[first].body.at
      if apart.x > reach + longest_reach { break }
      both_reach = reach + pieces[second].reach()
      if apart.length_squared() < both_reach * both_reach {
        @meet_pair(pieces, min(first, second), max(first, second))
      }
    }
  }
}

fn Step.meet_pair(edit self, pieces: [Piece], first: Size, second: Size) {
  (a, b) = (pieces[first], pieces[second])
  if a.leap_seconds > 0 or b.leap_seconds > 0 { return }
  slip = if a.is_open() == b.is_open() {
    0
  } else {
    mix(nestling_depth, sifting_depth, max(a.looseness, b.looseness))
  }

  for i in 0..a.lobe_count() {
    for j in 0..b.lobe_count() {
      var near = approach(@lobes[first * most_lobes + i], @lobes[second * most_lobes + j])
      near.gap += slip
      if near.gap < touching_gap {
        @solver.add(key(first, i, second, j), first, second, near, piece_friction)
      }
    }
  }
}

fn Step.meet_vessel(edit self, pieces: [Piece], vessel: Vessel, body: Size) {
  walls = vessel.walls()
  for id, piece in pieces {
    at = piece.body.at
    speed = (piece.body.velocity - vessel.body.velocity_at(at - vessel.body.at)).length()

    // A neighbor may knock the piece toward a wall in this very step, so look well ahead.
    margin = 4 * touching_gap + speed * step_seconds
    for side, wall in walls {
      if (wall.nearest(at) - at).length() > piece.reach() + wall_radius + margin { continue }
      for index in 0..piece.lobe_count() {
        near = approach_wall(@lobes[id * most_lobes + index], wall)
        if near.gap < margin {
          @solver.add(key(id, index, body, side), id, body, near, vessel.friction)
        }
      }
    }
  }
}

// A vessel that can be pushed, as the lid can, is stopped by the rims of the others.
fn Step.stack_vessels(edit self, vessels: [Vessel], first_body: Size) {
  for upper, loose in vessels {
    for lower, fixed in vessels {
      if loose.body.inverse_mass > 0 and fixed.body.inverse_mass == 0 and fixed.is_solid {
        @meet_rim(loose, first_body + upper, fixed, first_body + lower)
      }
    }
  }
}

// A rim only ever pushes up, so that a lid can't get hooked under it.
fn Step.meet_rim(edit self, loose: Vessel, loose_body: Size, fixed: Vessel, fixed_body: Size) {
  corners = fixed.corners()
  for end, at in [corners[0], corners[corners.size - 1]] {
    for side, wall in loose.walls() {
      near = approach_wall(Disc { at, radius: wall_radius }, wall)
      if near.gap < 3 and near.normal.y > 0.2 {
        @solver.add(
          key(fixed_body, end, loose_body, side),
          fixed_body,
          loose_body,
          near,
          loose.friction,
        )
      }
    }
  }
}

fn Step.meet_floor(edit self, pieces: [Piece], floor: Size) {
  for id, piece in pieces {
    for index in 0..piece.lobe_count() {
      lobe = @lobes[id * most_lobes + index]
      near = Approach { at: vec2(lobe.at.x, 0), normal: vec2(0, -1), gap: -lobe.at.y - lobe.radius }
      if near.gap < touching_gap + max(piece.body.velocity.y, 0) * step_seconds {
        @solver.add(key(id, index, floor, 0), id, floor, near, floor_friction)
      }
    }
  }
}

// The contacts can't foresee everything: a piece that's squeezed may shoot out at any speed. One
// that the step took through a wall goes back to where it was, as seen from the vessel.
fn Step.stop_at_walls(self, edit pieces: [Piece], vessel: Vessel, body: Size) {
  claim are_same_pieces(old pieces, pieces)

  (before, after) = (@solver.bodies[body], vessel.body)
  (walls, turn) = (vessel.walls(), direction(after.angle - before.angle))
  for id, edit piece in pieces {
    arm = (@solver.bodies[id].at - before.at).rotate(turn)
    (from, to) = (after.at + arm, piece.body.at)
    if walls.any(wall => wall.is_between(from, to)) {
      piece.body.at = from
      piece.body.velocity = after.velocity_at(arm)
    }
  }
}

fn approach(a: Disc, b: Disc) -> Approach {
  apart = a.at - b.at
  distance = apart.length()
  normal = if distance > 0 { apart / distance } else { vec2(0, -1) }
  Approach { at: a.at - normal * a.radius, normal, gap: distance - a.radius - b.radius }
}

fn approach_wall(disc: Disc, wall: Wall) -> Approach {
  approach(disc, Disc { at: wall.nearest(disc.at), radius: wall_radius })
}

// Names a part of one body and a part of another, for up to 1,000 bodies of 20 parts each.
fn key(first: Size, first_part: Size, second: Size, second_part: Size) -> Int {
  (first * 20 + first_part) * 20_000 + second * 20 + second_part
}

fn Step.touches(self, piece_count: Size, vessel_count: Size) -> List<Touch> {
  var touches = List<Touch>()
  for contact in @solver.contacts {
    if contact.first >= piece_count or contact.gap >= touching_gap { continue }
    other: Surface = if contact.second < piece_count {
      :piece(contact.second)
    } else if contact.second < piece_count + vessel_count {
      :vessel(contact.second - piece_count)
    } else {
      :floor
    }

    touches.push(Touch { piece: contact.first, other })
  }

  touches
}
