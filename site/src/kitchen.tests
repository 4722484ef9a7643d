import ./cooking { cold_kitchen, run_kitchen }
import ./kernel { Grade }

// A kitchen after 40 seconds over a flame.
fn cooked(strength: F32, is_shaken: Bool, portion: Portion = :regular) -> Kitchen {
  var kitchen = Kitchen(portion, 1)
  kitchen.flame.turn_to(strength)
  for _ in 0..10 {
    run_kitchen(edit kitchen, 4)
    if is_shaken { kitchen.pan.shake() }
  }

  kitchen
}

fn count(kitchen: Kitchen, grade: Grade) -> Int {
  kitchen.batch.kernels.count(kernel => kernel.grade() == grade)
}

test "the scoop pours every kernel into the pan, even if the lid is asked for at once" {
  portion = each(Portion.all)
  var kitchen = Kitchen(portion, 1)
  kitchen.lid.put_on()
  run_kitchen(edit kitchen, 5)
  expect kitchen.pieces.all(piece => kitchen.pan.vessel.holds(piece.body.at, 0))
  expect kitchen.batch.tally().pan == portion.kernels
  expect kitchen.is_covered()
}

test "a medium flame and some shaking make nine pieces in ten perfect" {
  expect count(cooked(0.6, true), :perfect) >= 126
}

test "a low flame dries the kernels out, and a high one scorches them" {
  var gentle = cooked(0.28, true, portion: :handful)
  run_kitchen(edit gentle, 8)
  expect gentle.batch.pops == 0
  expect gentle.batch.kernels.count(kernel => kernel.moisture == 0) > 20
  expect count(cooked(1, true, portion: :too_much), :scorched) > 30
}

test "popped pieces strand kernels above the heat, until a shake settles them" {
  var kitchen = cooked(0.7, false, portion: :too_much)
  pops_before = kitchen.batch.pops
  run_kitchen(edit kitchen, 4)
  expect kitchen.batch.pops <= pops_before + 2
  kitchen.pan.shake()
  run_kitchen(edit kitchen, 4)
  expect kitchen.batch.pops >= pops_before + 20
}

test "too much corn shoves itself over the rim" {
  tally = cooked(0.7, true, portion: :too_much).batch.tally()
  expect tally.floor + tally.bowl > 80 and tally.floor > 30 and tally.bowl > 0 and tally.pan > 120
}

test "the first kernels pop on the side where the flame is" {
  side: F32 = each(-1, 1)
  var kitchen = Kitchen(:regular, 1)
  kitchen.flame.slide_to(side * 100)
  while kitchen.bursts.is_empty() { kitchen.tick() }
  expect (kitchen.pieces[kitchen.bursts[0]].body.at.x - pan.home.x) * side > 8
}

test "a pop kicks its neighbors away, and leaves far pieces alone" {
  var kitchen = Kitchen(:handful, 1)
  for id, x in [0, -2, 2, 9] { drop(edit kitchen, id, vec2(F32(x), -40)) }
  kitchen.burst(0)
  [popped, left, right, far, ..] =
    kitchen.pieces.map(piece => piece.body.velocity) else panic("four")
  expect popped.y < -50 and left.x < -50 and right.x > 50 and far == Vec2.zero()
}

test "the stronger half of the pops are the ones that leap" {
  var kitchen = cold_kitchen(), leaping = List<F32>(), others = List<F32>()
  for id in 0..70 {
    drop(edit kitchen, id, vec2(F32(id) * 10, -60))
    kitchen.burst(id)
    piece = kitchen.pieces[id]
    edit speeds = if piece.leap_seconds > 0 { leaping } else { others }
    speeds.push(piece.body.velocity.length())
  }

  expect leaping.size > 20 and others.size > 20
  expect leaping.all(strong => others.all(weak => weak < strong))
}

test "a pan that's lifted off the flame hardly warms" {
  var kitchen = cold_kitchen()
  kitchen.pan.carry(vec2(0, -20))
  run_kitchen(edit kitchen, 1)
  kitchen.flame.turn_to(1)
  run_kitchen(edit kitchen, 3)
  expect kitchen.pan.hottest() < 25
  kitchen.pan.carry(Vec2.zero())
  run_kitchen(edit kitchen, 3)
  expect kitchen.pan.hottest() > 150
}

test "carrying the pan to the bowl pours everything out, and spills little" {
  var kitchen = cooked(0.6, true)
  before = kitchen.batch.tally()
  kitchen.pan.carry(pan.pouring_offset)
  run_kitchen(edit kitchen, 6)
  after = kitchen.batch.tally()
  expect after.pan == 0
  expect after.floor <= before.floor + 12
}

// ## Where a piece is counted

// Lets go of a piece at a point. It's here because no other file's tests may move one.
pub fn drop(edit kitchen: Kitchen, id: Size, at: Vec2) {
  kitchen.pieces[id].body.at = at
  kitchen.pieces[id].body.velocity = Vec2.zero()
}

// Where the pieces that are inside a box are counted.
fn places_within(kitchen: Kitchen, top_left: Vec2, bottom_right: Vec2) -> List<Place> {
  var places = List<Place>()
  for id, piece in kitchen.pieces {
    at = piece.body.at
    if top_left.x < at.x < bottom_right.x and top_left.y < at.y < bottom_right.y {
      places.push(kitchen.batch.places[id])
    }
  }

  places
}

test "a piece in the air keeps its place until it lands" {
  (below, x) = each((Place.bowl, F32(50)), (Place.floor, F32(-70)))
  var kitchen = cold_kitchen()
  drop(edit kitchen, 0, vec2(x, -45))
  for _ in 0..35 {
    kitchen.tick()
    expect kitchen.batch.places[0] == :pan
  }

  // By now it's well below the bowl's rim.
  expect kitchen.pieces[0].body.at.y > -15
  run_kitchen(edit kitchen, 1)
  expect kitchen.batch.places[0] == below and kitchen.batch.tally().pan == 69
}

test "kernels in the scoop count toward the pan, whatever it's over" {
  portion = each(Portion.all)
  var kitchen = Kitchen(portion, 1)
  kitchen.pan.carry(vec2(-12, 0))
  for _ in 0..3 * 60 {
    kitchen.tick()
    for id, piece in kitchen.pieces {
      if kitchen.scoop.vessel.holds(piece.body.at, 0) { expect kitchen.batch.places[id] == :pan }
    }
  }
}

test "the heap on a tilted pan is still the pan's, even where it's over the bowl" {
  var kitchen = cooked(0.7, true, portion: :too_much)
  kitchen.pan.carry(vec2(17, 0))
  run_kitchen(edit kitchen, 4)
  heap = places_within(kitchen, vec2(22, -80), vec2(33, -42))
  expect kitchen.pan.is_tipped() and heap.size >= 3
  expect heap == List.filled(heap.size, Place.pan)
}

test "a piece that's perched on the bowl's rim hasn't fallen on the floor" {
  kitchen = Kitchen(:handful, 1)
  expect kitchen.place_at(vec2(77.8, -29.9)) == :bowl
  expect kitchen.place_at(vec2(79, -27)) == :floor
}

test "corn that pops into a lid that's held over the bowl isn't counted in the bowl" {
  var kitchen = Kitchen(:too_much, 1)
  kitchen.flame.turn_to(1)
  kitchen.lid.hold(lid.Pose { at: vec2(50, -40), angle: 3.14 })
  run_kitchen(edit kitchen, 20)
  caught = places_within(kitchen, vec2(25, -80), vec2(75, -34))
  expect caught.size >= 3
  expect caught == List.filled(caught.size, Place.pan)
}

test "a piece on the lid keeps its place wherever the lid is, until it lands somewhere else" {
  spots: List<(Place, F32)> = [(:pan, -16), (:bowl, 50), (:floor, -70)]
  ((from, from_x), (below, lid_x)) = (each(spots), each(spots))
  var kitchen = cold_kitchen()
  drop(edit kitchen, 0, vec2(from_x, -30))
  kitchen.lid.hold(lid.Pose { at: vec2(lid_x, -44), angle: 3.14 })
  run_kitchen(edit kitchen, 3)
  expect kitchen.batch.places[0] == from

  drop(edit kitchen, 0, vec2(lid_x, -48))
  run_kitchen(edit kitchen, 2)
  expect kitchen.lid.has_in_dome(kitchen.pieces[0].body.at)
  expect kitchen.batch.places[0] == from

  drop(edit kitchen, 0, vec2(lid_x, -30))
  run_kitchen(edit kitchen, 1)
  expect kitchen.batch.places[0] == below
}

// ## Heat

fn heats(kitchen: Kitchen) -> List<Int> { kitchen.batch.kernels.map(kernel => Int(kernel.heat)) }

test "a hot kernel warms the one that it touches, and no other" {
  (hot, neighbor): (Size, Size) = each((0, 1), (1, 0))
  var kitchen = cold_kitchen()
  drop(edit kitchen, hot, vec2(-70, -0.6))
  drop(edit kitchen, neighbor, vec2(-68.8, -0.6))
  drop(edit kitchen, 2, vec2(-71.5, -0.6))
  expect not kitchen.batch.cook(hot, 100 * degree)
  kitchen.tick()

  // The hot one loses a little to the air as well.
  expect heats(kitchen)[neighbor] == 21_300 and heats(kitchen)[hot] == 118_670
  expect heats(kitchen)[2..].all(heat => heat == room_heat)
}

test "the air is warm only in the pan, and only while it's covered" {
  var kitchen = cold_kitchen()
  drop(edit kitchen, 0, vec2(50, -5))
  drop(edit kitchen, 1, vec2(-70, -5))
  run_kitchen(edit kitchen, 1)
  expect heats(kitchen).all(heat => heat == room_heat)

  kitchen.lid.put_on()
  run_kitchen(edit kitchen, 5)
  expect heats(kitchen)[..2] == [room_heat, room_heat]
  expect heats(kitchen)[2..].all(heat => heat > room_heat + degree / 2)
}

test "a hot pan warms a kernel that's on it, but not one that's over it or anywhere else" {
  var kitchen = cold_kitchen()
  kitchen.flame = Flame()
  for _ in 0..60 { kitchen.pan.warm(kitchen.flame) }
  on_lid = kitchen.lid.vessel.body.to_world(vec2(0, -7.9))
  for id, at in [vec2(-16, -33), vec2(-16, -0.6), vec2(50, -3.4), on_lid] {
    drop(edit kitchen, id, at)
  }

  kitchen.tick()
  expect heats(kitchen)[..4].all(heat => heat == room_heat)
  expect heats(kitchen).count(heat => heat > room_heat) > 20
}

// What the first piece would gain in a tick, if it touched just the pan.
fn gain_from_pan(kitchen: Kitchen) -> Int {
  kitchen.warmths([Touch { piece: 0, other: :vessel(pan_vessel) }])[0] - kitchen.warmths([])[0]
}

test "a popped piece takes a quarter of the pan's heat while it tumbles" {
  var kitchen = Kitchen(:handful, 1)
  kitchen.flame.turn_to(1)
  run_kitchen(edit kitchen, 15)
  _ = kitchen.batch.cook(0, -400 * degree)
  expect kitchen.batch.kernels[0].is_popped

  kitchen.pieces[0].looseness = 0
  at_rest = gain_from_pan(kitchen)
  kitchen.pieces[0].looseness = 1
  expect at_rest > 500 and gain_from_pan(kitchen) == at_rest / 4
}

test "a shake tumbles just what's in the pan, which then settles" {
  var kitchen = cold_kitchen()
  drop(edit kitchen, 0, vec2(50, -5))
  run_kitchen(edit kitchen, 1)
  kitchen.pan.shake()
  run_kitchen(edit kitchen, 1)
  expect kitchen.pieces[0].looseness == 0
  expect kitchen.pieces[1..].all(piece => piece.looseness > 0.9)
  run_kitchen(edit kitchen, 2)
  expect kitchen.pieces.all(piece => piece.looseness == 0)
}
