import shading { vec2 }
import ./tasting { Score }

pub fn run(edit world: World, seconds: Int) {
  for _ in 0..seconds * 60 { world.tick() }
}

// Once the scoop has gone, presses at one point and drags to another.
fn dragged(from: Vec2, to: Vec2) -> World {
  var world = World(1)
  world.handle(:scoop(:handful))
  run(edit world, 4)
  world.handle(:press(from))
  world.handle(:point(to))
  run(edit world, 1)
  world
}

test "the pan follows a hand on its handle, and goes home when it's let go" {
  var world = dragged(vec2(-68, -42), vec2(-73, -45))
  expect (world.kitchen.pan.vessel.body.at - vec2(-21, -27)).length() < 0.1
  world.handle(:release)
  run(edit world, 1)
  expect (world.kitchen.pan.vessel.body.at - vec2(-16, -24)).length() < 0.1
}

test "dragging the burner slides it, and turns the flame up" {
  flame = dragged(vec2(-16, -5), vec2(-6, -13)).kitchen.flame
  expect flame.x.is_near(-6, 0.01) and flame.strength.is_near(0.8, 0.01)
}

test "the lid turns by its edge, and stays as it's left" {
  var world = dragged(vec2(-14, -68), vec2(-14, -57))
  world.handle(:release)
  run(edit world, 1)
  expect world.kitchen.lid.vessel.body.angle.is_near(0, 0.01)
  expect (world.kitchen.lid.vessel.body.at - vec2(-44, -57)).length() < 0.1
}

test "a lid that's let go over the pan closes it" {
  var world = dragged(vec2(-46, -64), vec2(-18, -50))
  world.handle(:release)
  run(edit world, 1)
  expect world.kitchen.is_covered()
}

test "a tap flicks the pieces under it" {
  var world = dragged(vec2(-16, -30), vec2(40, -30))
  run(edit world, 5)
  world.handle(:release)
  expect world.kitchen.pieces.all(piece => piece.body.velocity.y > -20)
  world.handle(:press(vec2(50, -4)))
  expect world.kitchen.pieces.any(piece => piece.body.velocity.y < -100)
}

test "serving empties the pan, and lays out what's in the bowl" {
  var world = World(1)
  world.handle(:serve)
  expect world.phase is :cooking
  run(edit world, 25)
  world.handle(:serve)
  world.handle(:move(:carry_pan(Vec2.zero())))
  run(edit world, 8)
  :tasting(tasting) = world.phase else panic("It should have been served by now.")
  expect tasting.score.tally.pan == 0 and tasting.score.tally.bowl > 100
  expect tasting.seats.size == tasting.score.tally.bowl
}

test "pouring by hand serves the bowl too, once the pan is let go" {
  var world = dragged(vec2(-16, -30), vec2(40, -30))
  run(edit world, 6)
  expect world.phase is :cooking
  world.handle(:release)
  run(edit world, 2)
  expect world.phase is :tasting(tasting) and tasting.score.stubborn == 70
}

// ## The cook

// Lets the cook make one recipe, and checks the world's rules at every tick.
fn score_of(recipe: Recipe) -> Score {
  var world = World(1)
  world.start_recipe(recipe)
  for _ in 0..90 * 60 {
    checked_tick(edit world)
    if world.phase is :tasting(tasting) { return tasting.score }
  }

  panic("The cook never served.")
}

test "each of the cook's recipes turns out in its own way" {
  set_time_limit(2m)
  expect score_of(:careful).verdict() == "Ready for movie night"
  expect score_of(:overflow).verdict() == "The floor ate well"
  expect score_of(:forgetful).verdict() == "Somebody open a window"
  expect score_of(:timid).verdict() == "Mind your teeth"
}

test "the cook goes on to the next recipe, until a person takes hold of something" {
  var world = World(1)
  run(edit world, 50)
  expect world.recipe == :overflow and world.kitchen.batch.scoop == 280
  world.handle(:point(vec2(-16, -30)))
  expect world.recipe is not none
  world.handle(:press(vec2(-16, -30)))
  expect world.recipe is none
}

// ## The rules

// The proofs are about the batch. This checks that the pieces that move and are drawn agree with
// it.
fn checked_tick(edit world: World) {
  world.tick()
  (pieces, batch) = (world.kitchen.pieces, world.kitchen.batch)
  expect pieces.size == batch.scoop == world.portion.kernels
  for id, piece in pieces {
    expect piece.is_open() == batch.kernels[id].is_popped
    expect piece.body.at.is_finite() and piece.body.at.y < 1
  }
}
