import ./kind { cook_steadily }
import ./pan

// Each different line that's shown to someone who sets the flame and then just watches.
fn lines_at(strength: F32) -> Set<Text> {
  var world = World(1), lines = Set<Text>()
  world.handle(:move(:turn_flame(strength)))
  for _ in 0..35 * 60 {
    world.tick()
    _ = lines.add(advice(world))
  }

  lines
}

test "a pan that's left on a high flame is said to be scorching, and a low one isn't" {
  scorching = "It's scorching! Shake the pan, or turn the flame down."
  too_low = "The flame is too low. Turn it up before they dry out."
  (high, low) = (lines_at(1), lines_at(0.3))
  expect high.has("Listen to them go!") and high.has(scorching) and not high.has(too_low)
  expect low.has(too_low) and not low.has(scorching)
}

test "when the pops stall, the advice is to shake" {
  expect lines_at(0.5).any(line => line.ends_with("kernels could still pop. Shake the pan."))
}

test "kernels that have left the pan don't hold up the advice to serve" {
  var kitchen = Kitchen(:handful, 1)
  kitchen.flame.turn_to(0)
  for _ in 0..4 * 60 { kitchen.tick() }
  expect cooking_advice(kitchen) == "The flame is too low. Turn it up before they dry out."
  kitchen.flick(pan.home)
  kitchen.pan.carry(pan.pouring_offset)
  for _ in 0..6 * 60 { kitchen.tick() }
  expect kitchen.batch.tally().floor > 0 and kitchen.batch.tally().bowl > 0
  expect cooking_advice(kitchen) == "Nothing more will pop. Serve it!"
}

fn says_too_low(world: World) -> Bool { advice(world).contains("too low") }

test "the flame is never said to be too low for purple at 40, yellow at 60 or red at 85" {
  set_time_limit(2m)
  (kind, flame) = each((Kind.purple, 40), (Kind.yellow, 60), (Kind.red, 85))
  world = cook_steadily(kind, flame, 1, world => not says_too_low(world))
  expect world.phase is :tasting(_)
}

test "each kind is warned of a flame that's too low for it, before half of it has dried out" {
  (kind, flame) = each((Kind.red, 45), (Kind.red, 60), (Kind.yellow, 35), (Kind.purple, 25))
  world = cook_steadily(kind, flame, 1, world => not says_too_low(world))
  expect says_too_low(world)
  expect world.kitchen.batch.kernels.count(kernel => kernel.moisture == 0) < 70
}

test "purple is said to be scorching at a flame that suits yellow" {
  world = cook_steadily(:purple, 60, 1, world => not advice(world).contains("scorching"))
  expect world.phase is :cooking
}

test "before the first pop, the advice is about the kind in the pan" {
  lines =
    Kind.all.map(kind => advice(cook_steadily(kind, 75, 1, world => world.kitchen.ticks < 240)))
  expect lines == [
    "The kernels redden as they store heat. Wait for it…",
    "Red corn glows as it stores heat. Keep the flame high…",
    "Purple corn turns pink as it stores heat. Keep the flame low…",
  ]
}

// ## Time to read it

// What's shown at each tick of a batch that's cooked steadily, until its plates.
fn shown_steadily(kind: Kind, flame: Int, seed: Int) -> List<Text> {
  var shown = List<Text>()
  _ = cook_steadily(kind, flame, seed, world => {
    shown.push(advice(world))
    true
  })

  shown
}

fn without_count(text: Str) -> Str {
  if text.contains("could still pop") { "Some could still pop." } else { text }
}

test "cooked steadily at its own flame, no kind has a line that gives way in under two seconds" {
  set_time_limit(10m)
  (kind, flame) = each((Kind.purple, 40), (Kind.yellow, 60), (Kind.red, 85))
  for seed in 0..10 {
    var since = 0
    shown = shown_steadily(kind, flame, seed)
    for tick in 1..shown.size {
      if without_count(shown[tick]) == without_count(shown[tick - 1]) { continue }
      cannot_wait = shown[tick] is "Nothing more will pop. Serve it!" | "Into the bowl it goes."
      expect cannot_wait or tick - since >= 2 * 60
      since = tick
    }
  }
}
