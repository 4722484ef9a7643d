// The shelf over the stove, which has a jar for each kind of corn.
import shading { Vec2, abs, vec2 }
import ./kind { Kind }

// The middle of the shelf.
pub const home = vec2(1, -54)

pub const cap_height: F32 = 1.4

// `foot` is the middle of the jar's bottom, and `half` is half the size of its glass.
pub data Jar { foot: Vec2, half: Vec2 }

pub table jar_of(kind: Kind) -> Jar {
  :yellow => Jar { foot: home + vec2(-12, -0.7), half: vec2(4.2, 5.6) }
  :red    => Jar { foot: home + vec2(-1.5, -0.7), half: vec2(3.6, 4.2) }
  :purple => Jar { foot: home + vec2(10, -0.7), half: vec2(5, 3.4) }
}

pub fn kind_at(point: Vec2) -> Kind? { Kind.all.first_where(kind => jar_of(kind).covers(point)) }

fn Jar.covers(self, point: Vec2) -> Bool {
  local = point - @foot
  abs(local.x) < @half.x and -2 * @half.y - cap_height < local.y < 0
}
