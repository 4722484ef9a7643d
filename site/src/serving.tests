// Pouring the pan into the bowl, by Serve or by hand, as far as the plates.
import shading { Vec2, vec2 }
import ./cooking {
  cooked_by_the_book, dragged, idle, on_pan, place_by_eye, run, served, started, with_lid_left,
}
import ./lid
import ./stage
import ./world { World, making }

test "serving empties the pan, and lays out what's in the bowl" {
  var world = World(1)
  world.handle(:serve)
  expect world.phase is :cooking
  run(edit world, 25)
  world.handle(:serve)
  world.handle(:move(:carry_pan(Vec2.zero())))
  run(edit world, 13)
  :tasting(tasting) = world.phase else panic("It should have been served by now.")
  expect tasting.score.tally.pan == 0 and tasting.score.tally.bowl > 100
  expect tasting.seats.size == tasting.score.tally.bowl

  // Nothing was still falling when the bowl was counted.
  expect world.kitchen.pieces.all(piece => piece.body.velocity.y < 20)
}

test "pouring by hand serves the bowl too, once the pan is let go" {
  var world = dragged(vec2(-16, -30), vec2(40, -30))
  run(edit world, 6)
  expect world.phase is :cooking
  world.handle(:release)
  run(edit world, 2)
  expect world.phase is :tasting(tasting) and tasting.score.stubborn == 70
}

// Cooks a handful for a while, pours it out, and waits for the tasting.
fn served_after(ticks: Int, seed: Int, is_by_hand: Bool) -> World {
  var world = started([:scoop(:handful), :move(:turn_flame(0.9))], seed: seed)
  for _ in 0..ticks { world.tick() }
  if is_by_hand {
    world.handle(:press(on_pan))
    world.handle(:point(vec2(40, -27)))
    while world.kitchen.batch.tally().pan > 0 { world.tick() }
    world.handle(:release)
  } else {
    world.handle(:serve)
  }

  run(edit world, 13)
  world
}

test "a piece that pops out of the bowl after a pour isn't said to have stayed in the pan" {
  :tasting(tasting) = served_after(8 * 60, 3, true).phase else panic("It should have been served.")
  expect tasting.score.tally.pan == 0
}

test "a piece that bounces out late in a slow pour isn't scored in the bowl" {
  world = served_after(795, 165, false)
  expect world.phase is :tasting(_)
  for id, piece in world.kitchen.pieces {
    expect world.kitchen.batch.places[id] == place_by_eye(piece.body.at)
  }
}

test "however and whenever it's poured, the corn has landed before it's scored" (
  delay: u8,
  seed: u16,
  is_by_hand: Bool,
) {
  set_time_limit(6m)
  world = served_after(5 * 60 + 2 * Int(delay), seed, is_by_hand)
  expect world.phase is :tasting(tasting) and tasting.score.tally.pan == 0
  for id, piece in world.kitchen.pieces {
    expect piece.body.velocity.y < 20
    expect world.kitchen.batch.places[id] == place_by_eye(piece.body.at)
  }
}

test "what a full bowl can't take stays in the pan, and isn't laid out" {
  set_time_limit(2m)
  var world = making(:bank_shot, seed: each(1, 2, 3))
  run(edit world, 25)
  world.handle(:serve)
  run(edit world, 13)
  :tasting(tasting) = world.phase else panic("It should have been served by now.")
  tally = tasting.score.tally
  expect tally.pan > 0 and tally.bowl > 170 and tasting.seats.size == tally.bowl

  // The pan is still tipped over the bowl, and they're inside it or in its mouth.
  for id, piece in world.kitchen.pieces {
    if world.kitchen.batch.places[id] == :pan {
      expect world.kitchen.pan.vessel.holds(piece.body.at, 2)
    }
  }
}

test "once it's being served, the flame is off and no tap can flick the corn" {
  var world = dragged(vec2(-16, -30), vec2(40, -30))
  run(edit world, 5)
  world.handle(:serve)
  expect world.kitchen.flame.wanted_strength == 0
  pieces = copy world.kitchen.pieces
  world.handle(:press(vec2(50, -4)))
  expect world.kitchen.pieces == pieces
}

// ## Serving a good batch

test "serving 40 good batches spills no more than 20 pieces, and leaves none in the pan" {
  set_time_limit(15m)
  var spilled = 0
  for seed in 0..40 {
    world = cooked_by_the_book(seed)
    tally = served(world)
    expect tally.pan == 0
    spilled += tally.floor - world.kitchen.batch.tally().floor
  }

  expect spilled <= 20
}

test "too much lifts the lid and overflows the bowl, however gently it's served" {
  set_time_limit(2m)
  world = cooked_by_the_book(1, portion: :too_much)
  expect not world.kitchen.is_covered()
  expect served(world).floor > world.kitchen.batch.tally().floor + 3
}

test "the whole pan stays in the picture all through Serve, wherever it was over the stove" {
  set_time_limit(2m)
  var world = idle()
  world.handle(:move(:carry_pan(each(Vec2.zero(), vec2(9, 0), vec2(9, -20), vec2(-12, -20)))))
  run(edit world, 1)
  world.handle(:serve)
  while world.phase is not :tasting(_) {
    world.tick()
    for aspect in [F32(0.8), 1.4, 1.9, 2.1, 4] {
      camera = world.camera(aspect)

      // These are the two rims, and the end of the handle.
      for corner in [vec2(-33, -16), vec2(33, -16), vec2(-59, -21)] {
        seen = (world.kitchen.pan.vessel.body.to_world(corner) - camera.top_left) / camera.size
        expect 0 < seen.y < 1 and (0 < seen.x < 1 or corner.x == -59)
      }
    }
  }

  world.handle(:scoop(:handful))
  expect world.camera(1.9) == stage.camera(1.9)
}

type Lately = shaken | carried | uncovered

test "whatever was just being done to a good batch, serving it spills little" {
  set_time_limit(10m)
  lately = each(Lately.all)
  var spilled = 0
  for seed in 100..104 {
    var cooked = cooked_by_the_book(seed)
    cooked.handle(:move(:turn_flame(0)))
    run(edit cooked, 2)
    for step in 0..6 {
      var world = copy cooked
      match lately {
        :shaken => world.handle(:move(:shake))
        :carried => {
          world.handle(:move(:carry_pan(vec2(F32(step) * 2 - 6, -2))))
          run(edit world, 1)
          world.handle(:move(:carry_pan(Vec2.zero())))
        }
        :uncovered => world = with_lid_left(world, lid.aside)
      }

      for _ in 0..2 + step * 13 { world.tick() }
      tally = served(world)
      expect tally.pan == 0
      spilled += tally.floor - world.kitchen.batch.tally().floor
    }
  }

  // That's half a piece for each serving, as for a batch that's served at rest.
  expect spilled <= 12
}
