import shading { vec2 }

pub fn run(edit world: World, seconds: Int) {
  for _ in 0..seconds * 60 { world.tick() }
}

// Once the scoop has gone, presses at one point and drags to another.
fn dragged(from: Vec2, to: Vec2) -> World {
  var world = World(1)
  world.handle(:scoop(:handful))
  run(edit world, 4)
  world.handle(:press(from))
  world.handle(:point(to))
  run(edit world, 1)
  world
}

test "the pan follows a hand on its handle, and goes home when it's let go" {
  var world = dragged(vec2(-68, -42), vec2(-73, -45))
  expect (world.kitchen.pan.vessel.body.at - vec2(-21, -27)).length() < 0.1
  world.handle(:release)
  run(edit world, 1)
  expect (world.kitchen.pan.vessel.body.at - vec2(-16, -24)).length() < 0.1
}

test "dragging the burner slides it, and turns the flame up" {
  flame = dragged(vec2(-16, -5), vec2(-6, -13)).kitchen.flame
  expect flame.x.is_near(-6, 0.01) and flame.strength.is_near(0.8, 0.01)
}

test "the lid turns by its edge, and stays as it's left" {
  var world = dragged(vec2(-14, -68), vec2(-14, -57))
  world.handle(:release)
  run(edit world, 1)
  expect world.kitchen.lid.vessel.body.angle.is_near(0, 0.01)
  expect (world.kitchen.lid.vessel.body.at - vec2(-44, -57)).length() < 0.1
}

test "a lid that's let go over the pan closes it" {
  var world = dragged(vec2(-46, -64), vec2(-18, -50))
  world.handle(:release)
  run(edit world, 1)
  expect world.kitchen.is_covered()
}

test "a tap flicks the pieces under it" {
  var world = dragged(vec2(-16, -30), vec2(40, -30))
  run(edit world, 5)
  world.handle(:release)
  expect world.kitchen.pieces.all(piece => piece.body.velocity.y > -20)
  world.handle(:press(vec2(50, -4)))
  expect world.kitchen.pieces.any(piece => piece.body.velocity.y < -100)
}

test "serving empties the pan, and lays out what's in the bowl" {
  var world = World(1)
  world.handle(:serve)
  expect world.phase is :cooking
  run(edit world, 25)
  world.handle(:serve)
  world.handle(:move(:carry_pan(Vec2.zero())))
  run(edit world, 8)
  :tasting(tasting) = world.phase else panic("It should have been served by now.")
  expect tasting.score.tally.pan == 0 and tasting.score.tally.bowl > 100
  expect tasting.seats.size == tasting.score.tally.bowl
}

test "pouring by hand serves the bowl too, once the pan is let go" {
  var world = dragged(vec2(-16, -30), vec2(40, -30))
  run(edit world, 6)
  expect world.phase is :cooking
  world.handle(:release)
  run(edit world, 2)
  expect world.phase is :tasting(tasting) and tasting.score.stubborn == 70
}
