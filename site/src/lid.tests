import random
import ./batch { Portion }
import ./cooking {
  cold_kitchen, cook_steadily, cooked_by_the_book, dragged, idle, run, run_kitchen, run_to_plates,
  served, with_lid_left,
}
import ./kitchen { Kitchen, drop }
import ./world { Input, World, tamper }

// ## On the pan

fn covered(portion: Portion) -> Kitchen {
  var kitchen = Kitchen(portion, 1)
  kitchen.flame.turn_to(0.7)
  run_kitchen(edit kitchen, 4)
  kitchen.lid.put_on()
  for _ in 0..9 {
    run_kitchen(edit kitchen, 2)
    kitchen.pan.shake()
    run_kitchen(edit kitchen, 2)
  }

  kitchen
}

test "the lid keeps a handful in the pan" {
  kitchen = covered(:handful)
  expect kitchen.is_covered() and kitchen.batch.pops > 60
  expect kitchen.batch.tally().pan == 70
}

test "too much corn lifts the lid off" {
  kitchen = covered(:too_much)
  expect kitchen.lid.vessel.body.at.y < -44
  expect kitchen.batch.tally().floor > 0
}

test "the lid can be held at any angle, and goes back on from anywhere" {
  angle = F32(each(-3..=3))
  var kitchen = Kitchen(:handful, 1)
  kitchen.flame.turn_to(0)
  run_kitchen(edit kitchen, 4)
  x: F32 = each(-70, -16, 50)
  kitchen.lid.hold(Pose { at: vec2(x, -72), angle })
  run_kitchen(edit kitchen, 2)
  expect kitchen.lid.vessel.body.angle.is_near(angle, 0.01)

  // This presses it as low as it will go, against the rim if that's in the way.
  kitchen.lid.hold(Pose { at: vec2(x, 0), angle })
  run_kitchen(edit kitchen, 2)
  kitchen.lid.put_on()
  run_kitchen(edit kitchen, 3)
  expect kitchen.is_covered()
}

// ## In the hand

test "the lid turns by its edge, and stays as it's left" {
  var world = dragged(vec2(-14, -68), vec2(-14, -57))
  world.handle(:release)
  run(edit world, 1)
  expect world.kitchen.lid.vessel.body.angle.is_near(0, 0.01)
  expect (world.kitchen.lid.vessel.body.at - vec2(-44, -57)).length() < 0.1
}

test "a lid that's let go over the pan closes it" {
  var world = dragged(vec2(-46, -64), vec2(-18, -50))
  world.handle(:release)
  run(edit world, 1)
  expect world.kitchen.is_covered()
}

test "a lid that's let go anywhere else stays there" {
  var world = dragged(vec2(-46, -64), vec2(44, -64))
  world.handle(:release)
  run(edit world, 2)
  expect (world.kitchen.lid.vessel.body.at - vec2(46, -57)).length() < 0.1
}

// Drags the lid by its knob from one place to another in so many ticks, and lets go at once.
fn after_lid_drag(from: Vec2, to: Vec2, ticks: Int) -> Kitchen {
  var world = idle()
  world.handle(:move(:hold_lid(Pose { at: from, angle: 0 })))
  run(edit world, 2)
  world.handle(:press(from + knob))
  for tick in 1..=ticks {
    world.handle(:point(from.mix(to, F32(tick) / F32(ticks)) + knob))
    world.tick()
  }

  world.handle(:release)
  run(edit world, 2)
  world.kitchen
}

test "a lid that's dropped on the pan in a hurry closes it, and one that's snatched off stays off" {
  expect after_lid_drag(vec2(46, -57), vec2(-16, -45), 20).is_covered()
  expect not after_lid_drag(vec2(-16, -41), vec2(-40, -57), 8).is_covered()
}

test "at any speed, the lid closes if it's let go on the pan, and stays if it's let go elsewhere" (
  from_x: i8,
  to_x: i8,
  is_high: Bool,
  ticks: u8,
) {
  set_time_limit(6m)
  to = vec2(F32(to_x) / 2, if is_high { -60 } else { -45 })
  kitchen = after_lid_drag(vec2(F32(from_x) / 2, -45), to, 1 + Int(ticks) / 4)
  off_center = (to.x - pan.home.x).abs()
  if is_high or off_center > 15 {
    expect (kitchen.lid.vessel.body.at - to).length() < 0.5
  } else if off_center < 10 {
    expect kitchen.is_covered()
  }
}

// ## Making way for a pour

// Drops a piece onto the middle of the lid, which has to be roughly level.
fn does_lid_stop_corn(take kitchen: Kitchen) -> Bool {
  drop(edit kitchen, 0, kitchen.lid.vessel.body.to_world(vec2(0, -9)))
  for _ in 0..15 { kitchen.tick() }
  kitchen.lid.vessel.body.to_local(kitchen.pieces[0].body.at).y < -6.5
}

fn is_lid_aside(kitchen: Kitchen) -> Bool { (kitchen.lid.vessel.body.at - aside.at).length() < 1 }

test "the lid waits aside and stops nothing until the scoop has poured" {
  var kitchen = Kitchen(:handful, 1)
  kitchen.lid.put_on()
  run_kitchen(edit kitchen, 2)
  expect is_lid_aside(kitchen) and not does_lid_stop_corn(kitchen)
  run_kitchen(edit kitchen, 3)
  expect kitchen.is_covered() and does_lid_stop_corn(kitchen)
}

test "the lid stands aside and stops nothing while the pan pours" {
  var kitchen = cold_kitchen()
  kitchen.lid.put_on()
  run_kitchen(edit kitchen, 2)
  kitchen.pan.carry(pan.pouring_offset)
  run_kitchen(edit kitchen, 2)
  expect is_lid_aside(kitchen) and not does_lid_stop_corn(kitchen)
  kitchen.pan.carry(Vec2.zero())
  run_kitchen(edit kitchen, 3)
  expect is_lid_aside(kitchen) and does_lid_stop_corn(kitchen)
}

test "a lid that's left low over the bowl, or beyond it, costs no corn when the batch is served" {
  set_time_limit(4m)
  world = cooked_by_the_book(1)
  from_left = served(with_lid_left(world, Pose { at: vec2(-70, 0), angle: 0 }))
  for (x, angle) in [(50.0, 0.0), (70.0, 0.0), (50.0, 3.14)] {
    pose = Pose { at: vec2(F32(x), 0), angle: F32(angle) }
    expect served(with_lid_left(world, pose)).floor <= from_left.floor + 3
  }
}

fn random_pose(edit rng: random.Rng) -> Pose {
  at = vec2(F32(rng.between(-70, 70)), F32(rng.between(-60, -30)))
  Pose { at, angle: F32(rng.between(-180, 180)).to_radians() }
}

type Pour = by_serving | by_hand | thought_better_of

// Where the corn is a second and a half into a pour, by when the lid has to be out of the way.
fn corn_during(take world: World, pour: Pour) -> List<Vec2> {
  if pour == :by_serving {
    world.handle(:serve)
  } else {
    world.handle(:press(vec2(-16, -23)))
    world.handle(:point(vec2(40, -23)))
  }

  for tick in 0..90 {
    if pour == :thought_better_of and tick == 5 { world.handle(:release) }
    world.tick()
  }

  expect is_lid_aside(world.kitchen)
  world.kitchen.pieces.map(piece => piece.body.at)
}

fn expect_lid_to_move_no_corn(world: World) {
  var already_aside = copy world
  tamper(edit already_aside, (edit kitchen) => { kitchen.lid = Lid() })
  for pour in Pour.all {
    expect corn_during(world, pour) == corn_during(already_aside, pour)
  }
}

test "wherever the lid was left, and at any angle, it moves no corn as it makes way for a pour" {
  set_time_limit(10m)
  world = cooked_by_the_book(2)
  expect_lid_to_move_no_corn(world)
  var rng = random.new(1)
  for _ in 0..40 {
    expect_lid_to_move_no_corn(with_lid_left(world, random_pose(edit rng)))
  }
}

// ## Going on

// Each is as low as the lid goes: level on the far right, upside down there, and on the far left.
const low_places = [
  Pose { at: vec2(70, 0), angle: 0 },
  Pose { at: vec2(70, 0), angle: 3.14 },
  Pose { at: vec2(-70, 0), angle: 0 },
]

fn at_100_pops(seed: Int) -> World {
  cook_steadily(:yellow, 60, seed, world => world.kitchen.batch.pops < 100)
}

// How many pieces leave the pan in the three seconds after Lid on. The heap may hold the lid a
// little way off the rim, and a late pop may toss it up for a moment.
fn spill_from_lid_on(take world: World) -> Int {
  before = world.kitchen.batch.tally().pan
  world.handle(:move(:lid_on))
  var ticks_on = 0
  for _ in 0..3 * 60 {
    world.tick()
    lid = world.kitchen.lid
    if lid.vessel.is_solid and lid.is_near_seat(world.kitchen.pan.vessel.body, 5) { ticks_on += 1 }
  }

  expect ticks_on >= 60 and world.kitchen.lid.vessel.is_solid and world.kitchen.lid.is_put_on()
  before - world.kitchen.batch.tally().pan
}

test "from low on either side, Lid on spills no more than 40 pieces in ten batches" {
  set_time_limit(10m)
  batches = List.filled_by(10, seed => at_100_pops(seed))
  for pose in low_places {
    expect batches.sum(world => spill_from_lid_on(with_lid_left(world, pose))) <= 40
  }
}

fn floor_after_cook(take world: World) -> Int {
  world.handle(:toggle_finishing)
  run_to_plates(edit world)
  world.kitchen.batch.tally().floor
}

test "with the lid low on either side, ten batches that the cook finishes put at most 60 on the floor" {
  set_time_limit(20m)
  batches = List.filled_by(10, seed => at_100_pops(seed))
  for pose in low_places {
    expect batches.sum(world => floor_after_cook(with_lid_left(world, pose))) <= 60
  }
}

// Nothing pops any more, so only the lid can spill this.
fn cold_heap(seed: Int) -> World {
  var world = at_100_pops(seed)
  world.handle(:move(:turn_flame(0)))
  run(edit world, 8)
  world
}

// Whether a piece is outside the rim, and counts toward the pan just because the lid holds it up.
fn is_propped_up(world: World, id: Size) -> Bool {
  is_outside = abs(world.kitchen.pieces[id].body.at.x - pan.home.x) > pan.rim.x - 1
  is_outside and world.kitchen.batch.places[id] == :pan
}

test "wherever the lid was left, and at any angle, it spills no more than from straight above" {
  set_time_limit(10m)
  seed = each(1, 2)
  heap = cold_heap(seed)
  from_above = spill_from_lid_on(with_lid_left(heap, Pose { at: vec2(-16, -72), angle: 0 }))
  var rng = random.new(seed)
  for _ in 0..30 {
    var world = with_lid_left(heap, random_pose(edit rng))

    // What the hand has knocked off the heap is given time to land.
    run(edit world, 2)
    propped_up = List.filled_by(140, id => id).count(id => is_propped_up(world, id))
    expect spill_from_lid_on(world) <= from_above + propped_up
  }
}

test "a lid that's dragged through the heap pushes corn, even if it was caught on its way on" {
  set_time_limit(2m)
  var world = with_lid_left(cold_heap(1), low_places[0])
  if each(false, true) {
    world.handle(:move(:lid_on))
    world.tick()
  }

  before = world.kitchen.batch.tally().pan
  hand = world.kitchen.lid.vessel.body.to_world(knob)
  for input in [Input.press(hand), :point(vec2(-70, 0))] { world.handle(input) }
  for _ in 0..3 * 60 {
    world.tick()
    expect world.kitchen.lid.vessel.is_solid
  }

  expect world.kitchen.batch.tally().pan < before
}

test "a lid that's sent on, and at once sent off again, doesn't sweep the pan either" {
  set_time_limit(2m)
  var world = with_lid_left(cold_heap(1), low_places[0])
  before = world.kitchen.batch.tally().pan
  world.handle(:move(:lid_on))
  for _ in 0..each(0, 10, 25) { world.tick() }
  world.handle(:move(:lid_off))
  run(edit world, 3)
  expect world.kitchen.batch.tally().pan == before
  expect world.kitchen.lid.is_aside() and world.kitchen.lid.vessel.is_solid
}
