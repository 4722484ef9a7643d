import random
import ./cooking { cook_steadily, run, run_to_plates, with_lid_left }
import ./world { Input, World }

// Each is as low as the lid goes: level on the far right, upside down there, and on the far left.
const low_places = [
  Pose { at: vec2(70, 0), angle: 0 },
  Pose { at: vec2(70, 0), angle: 3.14 },
  Pose { at: vec2(-70, 0), angle: 0 },
]

fn at_100_pops(seed: Int) -> World {
  cook_steadily(:yellow, 60, seed, world => world.kitchen.batch.pops < 100)
}

// How many pieces leave the pan in the three seconds after Lid on. The heap may hold the lid a
// little way off the rim, and a late pop may toss it up for a moment.
fn spill_from_lid_on(take world: World) -> Int {
  before = world.kitchen.batch.tally().pan
  world.handle(:move(:lid_on))
  var ticks_on = 0
  for _ in 0..3 * 60 {
    world.tick()
    lid = world.kitchen.lid
    if lid.vessel.is_solid and lid.is_near_seat(world.kitchen.pan.vessel.body, 5) { ticks_on += 1 }
  }

  expect ticks_on >= 60 and world.kitchen.lid.vessel.is_solid and world.kitchen.lid.held is none
  before - world.kitchen.batch.tally().pan
}

test "from low on either side, Lid on spills no more than 40 pieces in ten batches" {
  set_time_limit(10m)
  batches = List.filled_by(10, seed => at_100_pops(seed))
  for pose in low_places {
    expect batches.sum(world => spill_from_lid_on(with_lid_left(world, pose))) <= 40
  }
}

fn floor_after_cook(take world: World) -> Int {
  world.handle(:toggle_finishing)
  run_to_plates(edit world)
  world.kitchen.batch.tally().floor
}

test "with the lid low on either side, ten batches that the cook finishes put at most 60 on the floor" {
  set_time_limit(20m)
  batches = List.filled_by(10, seed => at_100_pops(seed))
  for pose in low_places {
    expect batches.sum(world => floor_after_cook(with_lid_left(world, pose))) <= 60
  }
}

// Nothing pops any more, so only the lid can spill this.
fn cold_heap(seed: Int) -> World {
  var world = at_100_pops(seed)
  world.handle(:move(:turn_flame(0)))
  run(edit world, 8)
  world
}

// Whether a piece is outside the rim, and counts toward the pan just because the lid holds it up.
fn is_propped_up(world: World, id: Size) -> Bool {
  is_outside = abs(world.kitchen.pieces[id].body.at.x - pan.home.x) > pan.rim.x - 1
  is_outside and world.kitchen.batch.places[id] == :pan
}

test "wherever the lid was left, and at any angle, it spills no more than from straight above" {
  set_time_limit(10m)
  seed = each(1, 2)
  heap = cold_heap(seed)
  from_above = spill_from_lid_on(with_lid_left(heap, Pose { at: vec2(-16, -72), angle: 0 }))
  var rng = random.new(seed)
  for _ in 0..30 {
    at = vec2(F32(rng.between(-70, 70)), F32(rng.between(-60, -30)))
    angle = F32(rng.between(-180, 180)).to_radians()
    var world = with_lid_left(heap, Pose { at, angle })

    // What the hand has knocked off the heap is given time to land.
    run(edit world, 2)
    propped_up = List.filled_by(140, id => id).count(id => is_propped_up(world, id))
    expect spill_from_lid_on(world) <= from_above + propped_up
  }
}

test "a lid that's dragged through the heap pushes corn, even if it was caught on its way on" {
  set_time_limit(2m)
  var world = with_lid_left(cold_heap(1), low_places[0])
  if each(false, true) {
    world.handle(:move(:lid_on))
    world.tick()
  }

  before = world.kitchen.batch.tally().pan
  hand = world.kitchen.lid.vessel.body.to_world(knob)
  for input in [Input.press(hand), :point(vec2(-70, 0))] { world.handle(input) }
  for _ in 0..3 * 60 {
    world.tick()
    expect world.kitchen.lid.vessel.is_solid
  }

  expect world.kitchen.batch.tally().pan < before
}

test "a lid that's sent on, and at once sent off again, doesn't sweep the pan either" {
  set_time_limit(2m)
  var world = with_lid_left(cold_heap(1), low_places[0])
  before = world.kitchen.batch.tally().pan
  world.handle(:move(:lid_on))
  for _ in 0..each(0, 10, 25) { world.tick() }
  world.handle(:move(:lid_off))
  run(edit world, 3)
  expect world.kitchen.batch.tally().pan == before
  expect world.kitchen.lid.is_aside() and world.kitchen.lid.vessel.is_solid
}
