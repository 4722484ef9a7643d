// A pan, a lid, a bowl or a scoop, seen cut in half: a thick line that's bent at a few corners.
import shading { Vec2, saturate, vec2 }
import ./body { Body }

pub const wall_radius: F32 = 0.8

// `outline` is measured from the body's center, before it's turned. A vessel that isn't solid
// passes behind everything.
pub data Vessel { body: Body, outline: List<Vec2>, friction: F32, is_solid: Bool = true }

pub data Wall { from: Vec2, to: Vec2 }

// A vessel whose left half mirrors these corners, which run outward from its middle.
pub fn Vessel.mirrored(body: Body, right: [Vec2], friction: F32) -> Vessel {
  left = right.reversed().map(corner => vec2(-corner.x, corner.y))
  Vessel { body, outline: left + right, friction }
}

pub fn Vessel.corners(self) -> List<Vec2> { @outline.map(corner => @body.to_world(corner)) }

pub fn Vessel.walls(self) -> List<Wall> {
  if not @is_solid { return [] }
  corners = @corners()
  List.filled_by(corners.size - 1, k => Wall { from: corners[k], to: corners[k + 1] })
}

pub inline fn Wall.nearest(self, point: Vec2) -> Vec2 {
  span = @to - @from
  @from + span * saturate((point - @from).dot(span) / span.length_squared())
}

// Whether the straight way from one point to another goes through the wall's middle line.
pub inline fn Wall.is_between(self, start: Vec2, end: Vec2) -> Bool {
  are_either_side(@from, @to, start, end) and are_either_side(start, end, @from, @to)
}

// Whether the line through `from` and `to` runs between two points.
inline fn are_either_side(from: Vec2, to: Vec2, first: Vec2, second: Vec2) -> Bool {
  span = to - from
  (span.cross(first - from) < 0) != (span.cross(second - from) < 0)
}

// Whether something that fell straight down from a point would meet the vessel.
pub fn Vessel.is_under(self, point: Vec2) -> Bool { @walls().any(wall => wall.is_under(point)) }

fn Wall.is_under(self, point: Vec2) -> Bool {
  span = @to - @from
  along = if span.x == 0 { 0 } else { saturate((point.x - @from.x) / span.x) }
  gap = @from + span * along - point
  gap.x.abs() <= wall_radius and gap.y > 0
}

// Whether a point is inside an open vessel, or no more than `heap` above its rim. The outline has
// to run from the left of the rim, by the bottom, to the right.
pub fn Vessel.holds(self, point: Vec2, heap: F32) -> Bool {
  local = @body.to_local(point)
  rim = @outline[0]
  if local.y < rim.y - heap or local.x.abs() > rim.x.abs() + wall_radius { return false }
  if local.y < rim.y { return true }
  for k in 1..@outline.size {
    if (@outline[k] - @outline[k - 1]).cross(local - @outline[k - 1]) > 0 { return false }
  }

  true
}
