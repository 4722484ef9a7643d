test "a pan steams before it pops, and smokes only after" {
  var kitchen = Kitchen(:handful, 1), puffs = Puffs(), seen = List<Form>()
  kitchen.flame.turn_to(1)
  for _ in 0..25 * 60 {
    kitchen.tick()
    puffs.tick(kitchen)
    for puff in puffs.all {
      if not seen.has(puff.form) { seen.push(puff.form) }
    }

    expect puffs.all.size < 300
  }

  expect seen == [:steam, :chaff, :flash, :smoke]
}
