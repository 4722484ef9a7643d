import ./cooking { run, started }

// Other files' tests use these two, which are here because they reach what's private to a World.

// A world in which Auto has just started a recipe.
pub fn making(recipe: Recipe, seed: Int = 1) -> World {
  var world = World(seed)
  world.start_recipe(recipe)
  world
}

// Changes the kitchen with no input.
pub fn tamper(edit world: World, change: fn(edit Kitchen)) { change(edit world.kitchen) }

test "a batch's time runs from its scoop to its plates, to the nearest tenth of a second" {
  var world = World(1), ticks = 0
  run(edit world, 2)
  world.handle(:scoop(:handful))
  while world.phase is not :tasting(_) {
    if ticks == 4 * 60 { world.handle(:serve) }
    world.tick()
    ticks += 1
    expect (F64(world.tenths()) / 10.0 - F64(ticks) / 60.0).abs() < 0.0501
  }

  at_plates = world.tenths()
  run(edit world, 2)
  expect world.tenths() == at_plates
}

test "each pop is announced once" {
  var world = started([:scoop(:handful), :move(:turn_flame(1))]), announced = 0
  for tick in 0..16 * 60 {
    // It's still popping as it's carried to the bowl.
    if tick == 7 * 60 { world.handle(:serve) }
    world.tick()
    announced += world.pops().size
  }

  expect world.phase is :tasting(_) and announced == world.kitchen.batch.pops > 20
}

test "each scoop has kernels of its own" {
  var world = World(1)
  first = copy world.kitchen.batch.kernels
  world.handle(:scoop(:regular))
  expect world.kitchen.batch.kernels != first
}

test "a kind keeps the size of scoop, and a size keeps the kind" {
  var world = World(1)
  expect world.kind() == :yellow
  world.handle(:scoop(:too_much))
  world.handle(:choose(:red))
  expect world.kind() == :red and world.kitchen.batch.scoop == 280
  world.handle(:scoop(:handful))
  expect world.kind() == :red and world.kitchen.batch.scoop == 70
}
