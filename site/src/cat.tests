test "the cat sits calmly until there are pops to start at and spills to bat" {
  var kitchen = Kitchen(:too_much, 1), cat = Cat {}, has_reached = false, has_started = false
  kitchen.flame.turn_to(1)
  for _ in 0..25 * 60 {
    if kitchen.batch.pops > 0 { kitchen.pan.shake() }
    kitchen.tick()
    cat.tick(edit kitchen, none)
    if cat.alarm > 0.5 { has_started = true }
    if (cat.paw - paw_rest).length() > 5 { has_reached = true }
    if kitchen.batch.pops == 0 { expect not has_started and not has_reached }
  }

  expect has_started and has_reached
}

test "a swat sends a spilled piece flying" {
  var kitchen = Kitchen(:too_much, 1), cat = Cat {}, has_batted = false
  kitchen.flame.turn_to(1)
  while not has_batted and kitchen.ticks < 25 * 60 {
    kitchen.tick()
    before = kitchen.pieces.map(piece => piece.body.velocity.y)
    cat.tick(edit kitchen, none)
    for id, piece in kitchen.pieces {
      if piece.body.velocity.y < before[id] - 50 and kitchen.batch.places[id] == :floor {
        has_batted = true
      }
    }
  }

  expect has_batted
}
