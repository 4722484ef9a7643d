import math { tau }
import shading { sin }
import ./bowl
import ./cooking { checked_tick, dragged, held_with_lid_on, idle, on_pan, run, started }

test "the pan follows a hand on its handle, and goes home when it's let go" {
  var world = dragged(vec2(-68, -42), vec2(-73, -45))
  expect (world.kitchen.pan.vessel.body.at - vec2(-21, -27)).length() < 0.1
  world.handle(:release)
  run(edit world, 1)
  expect (world.kitchen.pan.vessel.body.at - vec2(-16, -24)).length() < 0.1
}

test "a pan that's caught on its way back from the bowl stays in the hand" {
  var world = dragged(vec2(-16, -30), vec2(10, -30))
  world.handle(:release)
  for _ in 0..10 { world.tick() }
  caught = copy world.kitchen.pan.vessel.body
  world.handle(:press(caught.to_world(vec2(0, -5))))
  run(edit world, 1)
  expect caught.at.x > -5 and (world.kitchen.pan.vessel.body.at - caught.at).length() < 0.1
}

type Thing = pan | lid | burner

// A point by which a thing can be taken hold of.
fn handhold(kitchen: Kitchen, thing: Thing) -> Vec2 {
  match thing {
    :pan => kitchen.pan.vessel.body.to_world(vec2(15, -2))
    :lid => kitchen.lid.vessel.body.to_world(vec2(0, -10))
    :burner => vec2(kitchen.flame.x, -5)
  }
}

test "whatever is taken hold of stays under the hand, wherever it was bound" (
  thing: Thing,
  across: i8,
  up: u8,
  delay: u8,
) {
  set_time_limit(6m)
  var world = idle()
  (x, y) = (F32(across) / 2, F32(up) / -20)
  world.handle(:move(match thing {
    :pan => :carry_pan(vec2(x, y))
    :lid => :hold_lid(Pose { ..lid.aside, at: vec2(x, y - 57) })
    :burner => :slide_flame(x)
  }))

  for _ in 0..delay / 4 { world.tick() }

  hand = handhold(world.kitchen, thing)
  world.handle(:press(hand))
  run(edit world, 1)
  expect (handhold(world.kitchen, thing) - hand).length() < 0.5
}

test "lifting the pan toward the scoop spills nothing" {
  var world = started([:scoop(:too_much)])
  world.handle(:press(on_pan))
  world.handle(:point(vec2(-28, -50)))
  run(edit world, 5)
  expect world.kitchen.batch.tally().pan == 280
  expect (world.kitchen.pan.vessel.body.at - vec2(-28, -44)).length() < 0.1
}

test "dragging the burner slides it, and turns the flame up" {
  flame = dragged(vec2(-16, -5), vec2(-6, -13)).kitchen.flame
  expect flame.x.is_near(-6, 0.01) and flame.strength.is_near(0.8, 0.01)
}

test "a tap flicks the pieces under it" {
  var world = dragged(vec2(-16, -30), vec2(40, -30))
  run(edit world, 5)
  world.handle(:release)
  expect world.kitchen.pieces.all(piece => piece.body.velocity.y > -20)
  world.handle(:press(vec2(50, -4)))
  expect world.kitchen.pieces.any(piece => piece.body.velocity.y < -100)
}

// ## Shaking or pouring

const pan_width: F32 = 64

fn expect_closed_and_level(kitchen: Kitchen) {
  expect kitchen.batch.tally().pan == kitchen.batch.scoop
  expect kitchen.lid.is_put_on() and kitchen.lid.vessel.is_solid
  expect kitchen.pan.vessel.body.angle == 0
}

test "a wide shake by hand doesn't pour the pan, or take its lid off" {
  var world = held_with_lid_on(:regular)
  is_jerky = each(false, true)
  for tick in 0..3 * 60 {
    swing = sin(F32(tick) / 60 * tau)
    across = if not is_jerky { swing } else if swing < 0 { -1 } else { 1 }
    world.handle(:point(on_pan + vec2(across * pan_width / 4, 0)))
    world.tick()
  }

  world.handle(:release)
  run(edit world, 2)
  expect_closed_and_level(world.kitchen)
  expect world.kitchen.is_covered()
}

test "three tenths of the way, the pan is level and covered, and all the way it pours" {
  var world = held_with_lid_on(:regular)
  world.handle(:point(on_pan + vec2(0.3 * pan_width, 0)))
  run(edit world, 3)
  expect_closed_and_level(world.kitchen)
  expect world.kitchen.is_covered() and world.kitchen.pan.offset.x > 8.9

  world.handle(:point(vec2(80, on_pan.y)))
  run(edit world, 5)
  expect world.kitchen.batch.tally().pan == 0 and world.phase is :cooking
  world.handle(:release)
  run(edit world, 5)
  expect world.phase is :tasting(tasting) and tasting.score.stubborn == 140
}

// From far to the left, up to just short of a third of the pan's width to the right.
fn short_of_pouring(amount: u8) -> F32 { pan_width * (0.333 - F32(amount) / 255) }

test "however it's swung within a third of its width, the pan stays level and keeps its lid" (
  swings: [(u8, u8); 8],
) {
  set_time_limit(6m)
  var world = held_with_lid_on(:handful)
  for (amount, ticks) in swings {
    world.handle(:point(on_pan + vec2(short_of_pouring(amount), 0)))
    for _ in 0..=ticks / 8 {
      checked_tick(edit world)
      expect_closed_and_level(world.kitchen)
      expect world.kitchen.pan.vessel.corners().all(corner => not bowl.shape.holds(corner, 0))
    }
  }
}

test "beyond a third of its width, the farther the pan is dragged the more it tips and pours" {
  var world = held_with_lid_on(:regular), last_angle: F32 = 0, in_pan = List<Int>()
  for across in 22..=41 {
    world.handle(:point(on_pan + vec2(F32(across), 0)))
    run(edit world, 1)
    expect world.kitchen.pan.vessel.body.angle > last_angle
    last_angle = world.kitchen.pan.vessel.body.angle
    in_pan.push(world.kitchen.batch.tally().pan)
  }

  expect in_pan.first() == 140 and in_pan.any(count => 20 < count < 120) and in_pan.last() == 0
}
