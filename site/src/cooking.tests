// Helpers for the tests that cook a batch without opening the page.
import shading { Vec2, vec2 }
import ./batch { Place, Portion, Tally }
import ./bowl
import ./kind { Kind }
import ./kitchen { Kitchen }
import ./lid { Pose }
import ./physics/physics { has_kept_corn }
import ./world { Input, World }

// ## Setting up a batch

// A point by which a hand can take the pan, as it stands on the stove.
pub const on_pan = vec2(-16, -27)

// A new world, so many seconds after it was given these inputs.
pub fn started(inputs: [Input], seconds: Int = 0, seed: Int = 1) -> World {
  var world = World(seed)
  for input in inputs { world.handle(input) }
  run(edit world, seconds)
  world
}

// A handful in a pan that isn't being heated, once the scoop has gone.
pub fn idle() -> World {
  started([:scoop(:handful), :move(:turn_flame(0))], seconds: 4)
}

// Once the scoop has gone, presses at one point and drags to another.
pub fn dragged(from: Vec2, to: Vec2) -> World {
  var world = started([:scoop(:handful)], seconds: 4)
  world.handle(:press(from))
  world.handle(:point(to))
  run(edit world, 1)
  world
}

// A cold pan with its lid on, and a hand on it.
pub fn held_with_lid_on(portion: Portion) -> World {
  var world = started([:scoop(portion), :move(:turn_flame(0)), :move(:lid_on)], seconds: 5)
  world.handle(:press(on_pan))
  world
}

// Lifts the lid straight up, carries it across, turns it, and lowers it as far as `pose` asks.
pub fn with_lid_left(take world: World, pose: Pose) -> World {
  above = vec2(pose.at.x, -72)
  for step in [
    Pose { at: vec2(-16, -72), angle: 0 },
    Pose { at: above, angle: 0 },
    Pose { ..pose, at: above },
    pose,
  ] {
    world.handle(:move(:hold_lid(step)))
    run(edit world, 1)
  }

  world
}

// A handful in a cold pan, once the scoop has gone. The flame dies down before it can warm
// anything.
pub fn cold_kitchen() -> Kitchen {
  var kitchen = Kitchen(:handful, 1)
  kitchen.flame.turn_to(0)
  for _ in 0..3 * 60 { kitchen.flame.tick() }
  run_kitchen(edit kitchen, 4)
  kitchen
}

// ## Letting time pass

pub fn run(edit world: World, seconds: Int) {
  for _ in 0..seconds * 60 { world.tick() }
}

pub fn run_kitchen(edit kitchen: Kitchen, seconds: Int) {
  for _ in 0..seconds * 60 { kitchen.tick() }
}

pub fn run_to_first_pop(edit world: World) {
  while world.kitchen.batch.pops == 0 { world.tick() }
}

pub fn run_to_plates(edit world: World) {
  while world.phase is not :tasting(_) { world.tick() }
}

// Pauses the world for so many ticks, as the help does.
pub fn read_help(edit world: World, ticks: Int, meanwhile: [Input]) {
  world.handle(:pause)
  for input in meanwhile { world.handle(input) }
  for _ in 0..ticks {
    world.tick()
    expect world.pops().is_empty()
  }

  world.handle(:resume)
}

// ## Cooking and serving

// A scoop, with the flame at 60, the lid on and a shake every three seconds, once it has
// gone three seconds without a pop.
pub fn cooked_by_the_book(seed: Int, portion: Portion = :regular) -> World {
  var world = started([:scoop(portion), :move(:turn_flame(0.6)), :move(:lid_on)], seed: seed)
  while world.kitchen.batch.pops < 20 or world.kitchen.quiet_ticks < 3 * 60 {
    world.tick()
    if world.kitchen.ticks % (3 * 60) == 0 { world.handle(:move(:shake)) }
  }

  world
}

// A player who cooks steadily takes Regular with the lid on, and shakes every two seconds from the
// first pop. Once more than 20 have popped, they serve after three seconds with no pop. `watch`
// sees the world after every tick, and can stop the batch by returning false.
pub fn cook_steadily(kind: Kind, flame: Int, seed: Int, watch: fn(World) -> Bool) -> World {
  strength = F32(flame) / 100
  var world = started([:choose(kind), :move(:turn_flame(strength)), :move(:lid_on)], seed: seed)
  var popping_ticks = 0
  while world.phase is not :tasting(_) and watch(world) {
    world.tick()
    expect world.kitchen.ticks < 120 * 60
    if world.kitchen.batch.pops == 0 { continue }
    if popping_ticks % (2 * 60) == 0 { world.handle(:move(:shake)) }
    popping_ticks += 1
    if world.kitchen.batch.pops > 20 and world.kitchen.quiet_ticks >= 3 * 60 {
      world.handle(:serve)
    }
  }

  world
}

// Serves the batch as soon as its scoop has gone, and waits for the plates.
pub fn serve(edit world: World) {
  while world.kitchen.scoop.is_pouring() { world.tick() }
  world.handle(:serve)
  run_to_plates(edit world)
}

// The counts that a batch would have at the plates, if it were served now.
pub fn served(take world: World) -> Tally {
  serve(edit world)
  world.kitchen.batch.tally()
}

// ## Judging

// No proof says that a piece's position is a number, or that the floor and the vessels stop it.
pub fn checked_tick(edit world: World) {
  (before, last_pan) = (copy world.kitchen.pieces, copy world.kitchen.pan.vessel)
  world.tick()
  (pieces, batch) = (world.kitchen.pieces, world.kitchen.batch)
  expect has_kept_corn(last_pan, before, world.kitchen.pan.vessel, pieces)
  expect has_kept_corn(bowl.shape, before, bowl.shape, pieces)
  expect pieces.size == batch.scoop == world.portion.kernels
  for id, piece in pieces {
    expect piece.is_open() == batch.kernels[id].is_popped
    expect piece.body.at.is_finite() and piece.body.at.y < 1
  }
}

// Where a piece that's at rest is, judged without the kitchen's own geometry.
pub fn place_by_eye(at: Vec2) -> Place {
  from_bowl = (at - vec2(50, -28)) / vec2(28, 26.3)
  if -49 < at.x < 17 and at.y < -24 { return :pan }
  if from_bowl.x.abs().pow(3.2) + max(from_bowl.y, 0).pow(3.2) < 1 { :bowl } else { :floor }
}
