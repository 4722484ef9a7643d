import ./kind { cook_steadily }
import ./world { World, run, with_lid_left }

// Each is as low as the lid goes: level on the far right, upside down there, and on the far left.
const low_places = [
  Pose { at: vec2(70, 0), angle: 0 },
  Pose { at: vec2(70, 0), angle: 3.14 },
  Pose { at: vec2(-70, 0), angle: 0 },
]

fn at_100_pops(seed: Int) -> World {
  cook_steadily(:yellow, 60, seed, world => world.kitchen.batch.pops < 100)
}

// How many pieces leave the pan in the three seconds after Lid on. The heap may hold the lid a
// little way off the rim.
fn spill_from_lid_on(take world: World) -> Int {
  before = world.kitchen.batch.tally().pan
  world.handle(:move(:lid_on))
  run(edit world, 3)
  lid = world.kitchen.lid
  expect lid.vessel.is_solid and lid.is_near_seat(world.kitchen.pan.vessel.body, 5)
  before - world.kitchen.batch.tally().pan
}

test "from low on either side, Lid on spills no more than 40 pieces in ten batches" {
  set_time_limit(10m)
  batches = List.filled_by(10, seed => at_100_pops(seed))
  for pose in low_places {
    expect batches.sum(world => spill_from_lid_on(with_lid_left(world, pose))) <= 40
  }
}

fn floor_after_cook(take world: World) -> Int {
  world.handle(:toggle_finishing)
  while world.phase is not :tasting(_) { world.tick() }
  world.kitchen.batch.tally().floor
}

test "with the lid low on either side, ten batches that the cook finishes put at most 60 on the floor" {
  set_time_limit(20m)
  batches = List.filled_by(10, seed => at_100_pops(seed))
  for pose in low_places {
    expect batches.sum(world => floor_after_cook(with_lid_left(world, pose))) <= 60
  }
}
