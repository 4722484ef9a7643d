// The shape and motion of one piece of corn. A kernel is a small disc, and a popped piece is three
// larger ones stuck together. Both weigh the same, so the popped one is far lighter for its size.
import math { tau }
import shading { Vec2, direction, mix, random }
import ./body { Body, limit }

pub const kernel_radius: F32 = 0.6
pub const gravity: F32 = 200
pub const most_lobes = 3

// No part of any piece is farther than this from its center.
pub const longest_reach: F32 = 2.2

const puffing_seconds = 0.09
const top_speed = 170.0

pub data Disc { at: Vec2, radius: F32 }

// `puff` goes from 0 for a kernel to 1 for a piece that has fully opened. `looseness` goes from 0
// to 1 as the piece is shaken. For the `leap_seconds` that it has left, it passes in front of other
// pieces, as a real one finds a way out between them.
pub data Piece { body: Body, seed: Int, puff: F32 = 0, looseness: F32 = 0, leap_seconds: F32 = 0 }

pub fn Piece.new(at: Vec2, seed: Int) -> Piece {
  Piece { body: Body { at, angle: random(seed) * tau, inverse_mass: 1, inverse_inertia: 4 }, seed }
}

pub fn Piece.is_open(self) -> Bool { @puff > 0 }

pub fn Piece.open(edit self) {
  @puff = 0.01
  @body.inverse_inertia = 1
}

pub fn Piece.reach(self) -> F32 { mix(kernel_radius, longest_reach, @puff) }

pub fn Piece.lobe_count(self) -> Size {
  if @is_open() { most_lobes } else { 1 }
}

// One of the piece's discs, measured from its center before it's turned.
pub fn Piece.lobe(self, index: Int) -> Disc {
  seed = @seed * 16 + index * 3
  outward = direction((F32(index) + random(seed) * 0.5) * tau / 3)
  Disc {
    at: outward * (mix(0.55, 1, random(seed + 1)) * @puff),
    radius: mix(kernel_radius, mix(0.7, 1.2, random(seed + 2)), @puff),
  }
}

// Everything that happens to a piece without anything touching it. The air slows an open piece much
// more than a kernel.
pub fn Piece.drift(edit self, seconds: F32) {
  claim if seconds >= 0 { @is_open() == old @is_open() }
  claim @seed == old @seed

  if @is_open() { @puff = min(@puff + seconds / puffing_seconds, 1) }
  @looseness = max(@looseness - seconds * 1.5, 0)
  @leap_seconds = max(@leap_seconds - seconds, 0)
  @body.velocity.y += gravity * seconds
  @body.velocity = limit(@body.velocity * (1 - mix(0.2, 1.7, @puff) * seconds), top_speed)

  // A real kernel has flat sides, so it soon stops rolling.
  @body.spin *= 1 - mix(9, 1, @puff) * seconds
}
