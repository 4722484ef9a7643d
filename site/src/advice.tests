import ./pan

// Each different line that's shown to someone who sets the flame and then just watches.
fn lines_at(strength: F32) -> Set<Text> {
  var world = World(1), lines = Set<Text>()
  world.handle(:move(:turn_flame(strength)))
  for _ in 0..35 * 60 {
    world.tick()
    _ = lines.add(advice(world))
  }

  lines
}

test "a pan that's left on a high flame is said to be scorching, and a low one isn't" {
  scorching = "It's scorching! Shake the pan, or turn the flame down."
  too_low = "The flame is too low. Turn it up before they dry out."
  (high, low) = (lines_at(1), lines_at(0.3))
  expect high.has("Listen to them go!") and high.has(scorching) and not high.has(too_low)
  expect low.has(too_low) and not low.has(scorching)
}

test "when the pops stall, the advice is to shake" {
  expect lines_at(0.5).any(line => line.ends_with("kernels could still pop. Shake the pan."))
}

test "kernels that have left the pan don't hold up the advice to serve" {
  var kitchen = Kitchen(:handful, 1)
  kitchen.flame.turn_to(0)
  for _ in 0..4 * 60 { kitchen.tick() }
  expect cooking_advice(kitchen) == "The flame is too low. Turn it up before they dry out."
  kitchen.flick(pan.home)
  kitchen.pan.carry(pan.pouring_offset)
  for _ in 0..6 * 60 { kitchen.tick() }
  expect kitchen.batch.tally().floor > 0 and kitchen.batch.tally().bowl > 0
  expect cooking_advice(kitchen) == "Nothing more will pop. Serve it!"
}
