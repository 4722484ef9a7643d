// Turns the pointer's presses and drags into moves.
import shading { Vec2, abs, vec2 }
import ./flame { burner_y }
import ./kind { Kind }
import ./kitchen { Kitchen }
import ./lid { Pose }
import ./moves { Move }
import ./pan
import ./shelf

// A lid that's taken farther than this from its middle turns, and doesn't move.
const lid_middle = 21.0

// Dragging the burner up by this much takes the flame from off to full.
const flame_drag = 40.0

// A hand that stays within a third of the pan's width toward the bowl is only shaking it.
const pouring_from = 2 * pan.rim.x / 3

// From there the pan outruns the hand, and has caught up with it when it's tipped right over.
const pouring_gain =
  (pan.pouring_offset.x - pan.tipping_from) / (pan.pouring_offset.x - pouring_from)

// What a hand has taken hold of, and how that thing was at the time.
pub type Hold = pan(reach: Vec2) | lid(Pose) | lid_edge(Pose) | burner(x: F32, strength: F32)

pub data Grip { hold: Hold, from: Vec2 }

pub fn grip_at(point: Vec2, kitchen: Kitchen) -> Grip? {
  Grip { hold: try hold_at(point, kitchen), from: point }
}

fn hold_at(point: Vec2, kitchen: Kitchen) -> Hold? {
  lid_pose = Pose { ..kitchen.lid.pose(), at: kitchen.lid.vessel.body.at }
  on_lid = kitchen.lid.vessel.body.to_local(point)
  if abs(on_lid.x) < lid_middle and -16 < on_lid.y < 2 { return :lid(lid_pose) }
  if abs(on_lid.x) < lid.brim.x + 3 and -7 < on_lid.y < 2 { return :lid_edge(lid_pose) }

  on_pan = kitchen.pan.vessel.body.to_local(point)
  is_on_pan = abs(on_pan.x) < pan.rim.x + 2 and pan.rim.y - 2 < on_pan.y < 2
  is_on_handle = -62 < on_pan.x < -pan.rim.x and -24 < on_pan.y < -9
  if is_on_pan or is_on_handle { return :pan(reach_for(kitchen.pan.offset)) }

  flame = kitchen.flame
  is_on_burner = abs(point.x - flame.x) < 11 and abs(point.y - burner_y) < 11
  if is_on_burner { :burner(flame.x, flame.wanted_strength) } else { none }
}

// The jar that's at a point, unless the lid, the pan, the scoop or some corn is in front of it.
// That goes by what's drawn, since `hold_at` takes in some of the air round the lid and the pan.
pub fn bare_jar_at(point: Vec2, kitchen: Kitchen) -> Kind? {
  kind = try shelf.kind_at(point)
  is_hidden = kitchen.lid.covers(point)
    or kitchen.pan.covers(point)
    or kitchen.scoop.covers(point)
    or kitchen.pieces.any(piece => (piece.body.at - point).length() < piece.reach())
  if is_hidden { none } else { kind }
}

// A thing stops where it's caught. A mere tap on the lid's edge doesn't take it off the pan.
pub fn Grip.take_hold(self) -> List<Move> {
  if @hold is :lid_edge(_) { [] } else { @drag_to(@from) }
}

pub fn Grip.drag_to(self, point: Vec2) -> List<Move> {
  moved = point - @from
  match @hold {
    :pan(reach) => [:carry_pan(offset_for(reach + moved))]
    :lid(pose) => [:hold_lid(Pose { ..pose, at: pose.at + moved })]
    :lid_edge(pose) => {
      (before, after) = (@from - pose.at, point - pose.at)
      [:hold_lid(Pose { ..pose, angle: pose.angle + before.cross(after).atan2(before.dot(after)) })]
    }
    :burner(x, strength) => [
      :slide_flame(x + moved.x),
      :turn_flame(strength - moved.y / flame_drag),
    ]
  }
}

// How far the pan goes from home, when the hand that holds it has gone as far as `reach`.
fn offset_for(reach: Vec2) -> Vec2 {
  beyond = max(reach.x - pouring_from, 0)
  vec2(min(reach.x, pan.tipping_from) + beyond * pouring_gain, reach.y)
}

// The shortest reach that takes the pan to this offset.
fn reach_for(offset: Vec2) -> Vec2 {
  beyond = offset.x - pan.tipping_from
  if beyond > 0 { vec2(pouring_from + beyond / pouring_gain, offset.y) } else { offset }
}

// The pan goes back to the stove. The lid stays where it's left, unless that's nearly on the pan.
pub fn Grip.let_go(self, kitchen: Kitchen) -> Move? {
  match @hold {
    :pan(_) => :carry_pan(Vec2.zero())
    :lid(_) if kitchen.lid.would_drop_on(kitchen.pan.vessel.body) => :lid_on
    else => none
  }
}
