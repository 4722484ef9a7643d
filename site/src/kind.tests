import ./tasting { Score }
import ./world { Input, World }

// A player who cooks steadily takes Regular with the lid on, and shakes every two seconds from the
// first pop. Once more than 20 have popped, they serve after three seconds with no pop. `watch`
// sees the world after every tick, and can stop the batch by returning false.
pub fn cook_steadily(kind: Kind, flame: Int, seed: Int, watch: fn(World) -> Bool) -> World {
  var world = World(seed), popping_ticks = 0
  for input in [Input.choose(kind), :move(:turn_flame(F32(flame) / 100)), :move(:lid_on)] {
    world.handle(input)
  }

  while world.phase is not :tasting(_) and watch(world) {
    world.tick()
    expect world.kitchen.ticks < 120 * 60
    if world.kitchen.batch.pops == 0 { continue }
    if popping_ticks % (2 * 60) == 0 { world.handle(:move(:shake)) }
    popping_ticks += 1
    if world.kitchen.batch.pops > 20 and world.kitchen.quiet_ticks >= 3 * 60 {
      world.handle(:serve)
    }
  }

  world
}

fn ten_batches(kind: Kind, flame: Int) -> List<Score> {
  List.filled_by(10, seed => {
    world = cook_steadily(kind, flame, seed, _ => true)
    :tasting(tasting) = world.phase else panic("It should have been served.")
    tasting.score
  })
}

test "cooked steadily, yellow is good at flame 60" {
  set_time_limit(5m)
  expect ten_batches(:yellow, 60).sum(score => score.perfect) >= 10 * 130
}

test "cooked steadily, red is good at flame 85, and dries out at flame 60" {
  set_time_limit(10m)
  expect ten_batches(:red, 85).sum(score => score.perfect) >= 10 * 119
  low = ten_batches(:red, 60)
  expect low.sum(score => score.perfect) <= 10 * 100
  expect low.all(score => 2 * score.reasons.dried_out > score.stubborn)
}

test "cooked steadily, purple is good at flame 40, and scorches at flame 85" {
  set_time_limit(10m)
  expect ten_batches(:purple, 40).sum(score => score.perfect) >= 10 * 119
  high = ten_batches(:purple, 85)
  expect high.sum(score => score.perfect) <= 10 * 112
  expect high.sum(score => score.scorched) > high.sum(score => score.stubborn)
}
