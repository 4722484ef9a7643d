// A cat, who watches the corn fly, starts at each pop, and bats at whatever lands near her. She
// never eats a piece, so the floor's count stays true.
import shading { Vec2, mix, vec2 }
import ./kitchen { Kitchen }
import ./physics/physics { tick_seconds }

// Where she sits, and where her free paw goes.
pub const seat = vec2(-63, -1)
const paw_rest = seat + vec2(3.4, -1.4)
const paw_raised = seat + vec2(11, -13)
const reach = 14.0

// She rests, and then raises her paw, and then strikes, over and over.
const swat_ticks = 200
const raising_from = 150
const striking_from = 190

// `gaze` is the point that she's looking at, and `alarm` runs from 0 to 1.
pub data Cat { gaze: Vec2 = vec2(0, -50), paw: Vec2 = paw_rest, alarm: F32 = 0 }

pub fn Cat.tick(edit self, edit kitchen: Kitchen, pointer: Vec2?) {
  @gaze = @gaze.mix(most_interesting(kitchen, pointer), 9 * tick_seconds)
  @alarm = if kitchen.bursts.is_empty() {
    @alarm * (1 - 1.5 * tick_seconds)
  } else {
    mix(@alarm, 1, 0.3)
  }

  beat = kitchen.ticks % swat_ticks
  var goal = paw_rest
  if beat >= raising_from and nearest_toy(kitchen) is some(toy) {
    goal = if beat < striking_from { paw_raised } else { toy }
    if beat == swat_ticks - 1 { kitchen.flick(toy - vec2(3, 0), power: 0.6) }
  }

  @paw = @paw.mix(goal, 16 * tick_seconds)
}

// A piece in flight, or else the pointer, or else the pan.
fn most_interesting(kitchen: Kitchen, pointer: Vec2?) -> Vec2 {
  fastest = kitchen.pieces.max_by(piece => piece.body.velocity.length_squared())
  if fastest is some(piece) and piece.body.velocity.length() > 35 { return piece.body.at }
  pointer else kitchen.pan.vessel.body.at
}

fn nearest_toy(kitchen: Kitchen) -> Vec2? {
  spot = paw_rest + vec2(reach / 2, 0)
  nearest = try kitchen.pieces.min_by(piece => (piece.body.at - spot).length_squared())
  if (nearest.body.at - spot).length() < reach / 2 { nearest.body.at } else { none }
}
