// Whatever is done to it, corn doesn't pass through things, and is counted where it lies.
import shading { Vec2, vec2 }
import ./batch { Portion }
import ./cooking { checked_tick, idle, place_by_eye, run, started }
import ./kitchen { Kitchen }
import ./lid { Pose }
import ./pan
import ./world { Input, World, making }

test "a kernel that's squeezed by a pop doesn't shoot through the bottom of the pan" {
  var world = making(:fountain, seed: 100)
  run(edit world, 11)
  for _ in 0..30 {
    expect world.kitchen.pieces[107].body.at.y < pan.home.y
    world.tick()
  }
}

type Antic =
  | drag(i8, i8, i8, i8)
  | yank_pan(i8, i8)
  | swing_lid(i8, i8, i8)
  | flame(u8)
  | shake
  | lid_on
  | release

fn inputs_for(antic: Antic) -> List<Input> {
  match antic {
    :drag(x, y, to_x, to_y) => [:press(point(x, y)), :point(point(to_x, to_y))]
    :yank_pan(x, y) => [:press(vec2(-16, -28)), :point(point(x, y))]
    :swing_lid(x, y, angle) => [:move(:hold_lid(Pose { at: point(x, y), angle: F32(angle) }))]
    :flame(percent) => [:move(:turn_flame(F32(percent) / 100))]
    :shake => [:move(:shake)]
    :lid_on => [:move(:lid_on)]
    :release => [:release]
  }
}

fn point(x: i8, y: i8) -> Vec2 { vec2(F32(x), F32(y) / 2 - 30) }

test "however roughly it's played with, each piece ends up counted where it lies" (
  antics: [Antic; 8],
) {
  set_time_limit(6m)
  var world = started([:scoop(:handful), :move(:turn_flame(1))], seconds: 5)
  for antic in antics {
    for input in inputs_for(antic) { world.handle(input) }
    for _ in 0..30 { checked_tick(edit world) }
  }

  // The lid is held on edge, so that nothing stays on it.
  world.handle(:release)
  world.handle(:move(:hold_lid(Pose { at: vec2(-70, -72), angle: 1.57 })))
  world.handle(:move(:turn_flame(0)))
  run(edit world, 7)
  for id, piece in world.kitchen.pieces {
    if piece.body.velocity.length() < 1 {
      expect world.kitchen.batch.places[id] == place_by_eye(piece.body.at)
    }
  }
}

test "wherever the pan is dragged, it never meets the scoop or lets corn through" (
  portion: Portion,
  drags: [(i8, i8); 3],
) {
  set_time_limit(6m)
  var world = started([:scoop(portion)])
  world.handle(:press(vec2(-16, -28)))
  for (x, y) in drags {
    world.handle(:point(point(x, y)))
    for _ in 0..70 {
      checked_tick(edit world)
      kitchen = world.kitchen
      if kitchen.scoop.is_pouring() {
        expect kitchen.scoop.vessel.corners().all(corner => not kitchen.pan.vessel.holds(corner, 0))
      }
    }
  }
}

// The corn is popping when the antics begin, and the lid is left wherever they leave it.
test "with any scoop, a piece is counted where it lies unless it's on the lid" (
  portion: Portion,
  seed: u16,
  antics: [Antic; 6],
) {
  set_time_limit(15m)
  var world = started([:scoop(portion), :move(:turn_flame(1))], seconds: 7, seed: seed)
  for antic in antics {
    for input in inputs_for(antic) { world.handle(input) }
    for _ in 0..30 { checked_tick(edit world) }
  }

  world.handle(:release)
  world.handle(:move(:turn_flame(0)))
  for _ in 0..5 * 60 { checked_tick(edit world) }
  kitchen = world.kitchen
  for id, piece in kitchen.pieces {
    (at, place) = (piece.body.at, kitchen.batch.places[id])
    if piece.body.velocity.length() >= 1 or is_over_lid_by_eye(kitchen, at, 2) { continue }

    // The lid can pinch a piece against the pan's rim, with its middle just outside.
    is_pinched = place == :pan and at.y < -39 and (at.x + 16).abs() < 35
    expect is_pinched or place == place_by_eye(at)
  }
}

test "however roughly it was played with, the cook closes the pan on the stove, and serves" (
  antics: [Antic; 6],
) {
  set_time_limit(10m)
  var world = idle()
  for antic in antics {
    for input in inputs_for(antic) { world.handle(input) }
    for _ in 0..30 { world.tick() }
  }

  world.handle(:toggle_finishing)
  for tick in 0..45 * 60 {
    if world.phase is not :cooking { break }
    checked_tick(edit world)
    if tick == 5 * 60 and world.kitchen.batch.pops == 0 and world.phase is :cooking {
      expect world.kitchen.is_covered() and world.kitchen.pan.offset.length() < 0.1
    }
  }

  expect world.phase is not :cooking
}

// Whether a plumb line from a point passes within `slack` of the lid, taken as a smooth dome.
fn is_over_lid_by_eye(kitchen: Kitchen, at: Vec2, slack: F32) -> Bool {
  for depth in 0..80 {
    local = kitchen.lid.vessel.body.to_local(at + vec2(0, F32(depth)))
    x = local.x.clamp(-35, 35)
    if (local - vec2(x, min(x * x / 140 - 6.7, 0))).length() < slack { return true }
  }

  false
}
