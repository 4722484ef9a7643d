fn batch_of(scoop: Size) -> Batch {
  var rng = random.new(1)
  Batch(:yellow, scoop, edit rng)
}

test "a new scoop is all in the pan, and its kernels burst at different heats" {
  batch = batch_of(80)
  expect batch.tally() == Tally { pan: 80, bowl: 0, floor: 0 }
  expect Set.of(batch.kernels.map(kernel => kernel.bursting_heat)).size > 70
}

test "about one kernel in 25 is cracked, and is dry after two seconds of simmering" {
  var batch = batch_of(5000)
  for id in 0..batch.scoop {
    expect batch.kernels[id].can_pop()
    expect not batch.cook(id, 90 * degree)
    for _ in 0..2 * 60 { expect not batch.cook(id, 0) }
  }

  // Chance alone moves this by about 14 either way.
  expect 160 <= batch.kernels.count(kernel => not kernel.can_pop()) <= 240
  expect batch.kernels.all(kernel => kernel.is_cracked == (kernel.moisture == 0))
  expect batch.kernels.all(kernel => kernel.moisture == 0 or kernel.moisture > 7000)
}

test "only the pieces in the bowl are served, each under its own grade" {
  var batch = batch_of(7)
  for id in [0, 1, 2, 4] { expect batch.cook(id, 175 * degree) }
  for _ in 0..20 { expect not batch.cook(1, 300 * degree) }
  for id in 0..4 { batch.move(id, :bowl) }
  batch.move(4, :floor)

  expect batch.pops == 4
  expect batch.tally() == Tally { pan: 2, bowl: 4, floor: 1 }
  expect batch.served(:perfect) == [0, 2]
  expect batch.served(:scorched) == [1]
  expect batch.served(:stubborn) == [3]
}
