// Taps on the jars, and what can be in front of them.
import shading { Vec2, vec2 }
import ./cooking { idle, run, run_to_first_pop, run_to_plates }
import ./hand { grip_at }
import ./kind { Kind }
import ./lid { Pose }
import ./moves { Move }
import ./shelf
import ./world { World, making }

fn middle_of_jar(kind: Kind) -> Vec2 {
  jar = shelf.jar_of(kind)
  jar.foot - vec2(0, jar.half.y)
}

fn tap(edit world: World, at: Vec2) {
  world.handle(:press(at))
  world.handle(:release)
}

// Waits until no piece is near a jar's middle, and taps it.
fn tap_jar(edit world: World, kind: Kind) {
  at = middle_of_jar(kind)
  while world.kitchen.pieces.any(piece => (piece.body.at - at).length() < 3) { world.tick() }
  tap(edit world, at)
}

fn is_new_batch(world: World, kind: Kind, kernels: Int) -> Bool {
  world.kind() == kind and world.kitchen.batch.scoop == kernels and world.kitchen.ticks == 0
}

test "a jar takes over from the cook, but doesn't spoil a person's batch once it has popped" {
  var world = making(:overflow)
  while world.kitchen.batch.pops < 20 { world.tick() }
  tap_jar(edit world, :red)
  expect world.charge is :person and is_new_batch(world, :red, 280)

  world.handle(:move(:turn_flame(0.9)))
  run_to_first_pop(edit world)
  tap_jar(edit world, :purple)
  expect world.kind() == :red and world.kitchen.batch.pops > 0

  world.handle(:choose(:purple))
  expect is_new_batch(world, :purple, 280)
  world.handle(:scoop(:handful))
  expect is_new_batch(world, :purple, 70)
}

test "before the first pop, each jar starts a batch of its kind, and the wall between them doesn't" {
  var world = idle()
  tap(edit world, vec2(-5.5, -58))
  expect world.kitchen.ticks > 0
  kind = each(Kind.all)
  tap(edit world, middle_of_jar(kind))
  expect is_new_batch(world, kind, 70)
}

test "a jar that shows just above the lid or the pan takes the tap" {
  var world = idle()
  world.handle(
    :move(each(Move.hold_lid(Pose { at: vec2(-16, -48), angle: 0 }), :carry_pan(vec2(0, -18))))
  )
  run(edit world, 1)
  at = vec2(-0.5, -58.5)
  expect grip_at(at, world.kitchen) is not none
  tap(edit world, at)
  expect is_new_batch(world, :red, 70)
}

type Screen = lid | pan | served_pan | scoop | corn | cloth

test "whatever is in front of a jar takes the tap" {
  var world = idle(), at = middle_of_jar(:red)
  screen = each(Screen.all)
  match screen {
    :lid => {
      world.handle(:move(:hold_lid(Pose { at: vec2(0, -56), angle: 0 })))
      run(edit world, 1)
    }
    :pan => {
      world.handle(:move(:carry_pan(vec2(0, -20))))
      run(edit world, 1)
      at = vec2(-0.5, -56)
    }
    :served_pan => {
      world.handle(:serve)
      while not world.kitchen.pan.vessel.holds(at, 0) { world.tick() }
    }
    :scoop => {
      // By now the cup is empty.
      world.handle(:scoop(:handful))
      for _ in 0..150 { world.tick() }
      at = world.kitchen.scoop.vessel.body.at
    }
    :corn => {
      world = making(:fountain, seed: 2)
      run(edit world, 4)
      while not world.kitchen.pieces.any(piece => (piece.body.at - at).length() < 1) {
        world.tick()
      }
    }
    :cloth => {
      world.handle(:serve)
      run_to_plates(edit world)
    }
  }

  expect shelf.kind_at(at) is not none
  ticks = world.kitchen.ticks
  world.handle(:press(at))
  expect world.kitchen.ticks == ticks > 0
  expect (world.grip is not none) == (screen is :lid | :pan)
}
