import random
import ./cooking { cook_steadily, run_kitchen, started }
import ./pan
import ./world { Input }

// Each different line that's shown to someone who sets the flame and then just watches.
fn lines_at(strength: F32) -> Set<Text> {
  var world = started([:move(:turn_flame(strength))]), lines = Set<Text>()
  var advice = Advice(world)
  for _ in 0..35 * 60 {
    world.tick()
    advice.tick(world)
    _ = lines.add(advice.text(world))
  }

  lines
}

test "a pan that's left on a high flame is said to be scorching, and a low one isn't" {
  scorching = "It's scorching! Shake the pan, or turn the flame down."
  too_low = "The flame is too low. Turn it up before they dry out."
  (high, low) = (lines_at(1), lines_at(0.3))
  expect high.has("Listen to them go!") and high.has(scorching) and not high.has(too_low)
  expect low.has(too_low) and not low.has(scorching)
}

test "when the pops stall, the advice is to shake" {
  expect lines_at(0.5).any(line => line.ends_with("kernels could still pop. Shake the pan."))
}

test "kernels that have left the pan don't hold up the advice to serve" {
  var kitchen = Kitchen(:handful, 1)
  kitchen.flame.turn_to(0)
  run_kitchen(edit kitchen, 4)
  expect cooking_line(kitchen) == :tip(:too_low)
  kitchen.flick(pan.home)
  kitchen.pan.carry(pan.pouring_offset)
  run_kitchen(edit kitchen, 6)
  expect kitchen.batch.tally().floor > 0 and kitchen.batch.tally().bowl > 0
  expect cooking_line(kitchen) == :spent
}

// What the advice would say, if no earlier line were waiting to be read.
fn true_now(world: World) -> Text { Advice(world).text(world) }

fn says_too_low(world: World) -> Bool { true_now(world).contains("too low") }

test "the flame is never said to be too low for purple at 40, yellow at 45 or 60, or red at 70 or 85" {
  set_time_limit(2m)
  (kind, flame) =
    each((Kind.purple, 40), (Kind.yellow, 45), (Kind.yellow, 60), (Kind.red, 70), (Kind.red, 85))
  world = cook_steadily(kind, flame, 1, world => not says_too_low(world))
  expect world.phase is :tasting(_)
}

test "each kind is warned of a flame that's too low for it, before half of it has dried out" {
  (kind, flame) = each((Kind.red, 45), (Kind.red, 60), (Kind.yellow, 35), (Kind.purple, 25))
  world = cook_steadily(kind, flame, 1, world => not says_too_low(world))
  expect says_too_low(world)
  expect world.kitchen.batch.kernels.count(kernel => kernel.moisture == 0) < 70
}

test "yellow is warned of a flame under 45 as the scoop goes, and before any pop" {
  var advice = Advice(World(1))
  world = cook_steadily(:yellow, each(40, 44), 1, world => {
    advice.tick(world)
    advice.text(world) != "The flame is too low. Turn it up before they dry out."
  })

  scoop_gone_at = 204
  expect world.kitchen.ticks <= scoop_gone_at + 2 * 60 and world.kitchen.batch.pops == 0
}

// This goes on until nothing can pop, since a steady player might serve before they've dried out.
fn dried_out_at(kind: Kind, flame: Int, seed: Int) -> Int {
  var world = cook_steadily(kind, flame, seed, world => world.kitchen.batch.pops == 0)
  for tick in 0..60 * 60 {
    if not world.kitchen.batch.can_pop_in_pan() { break }
    if tick % (2 * 60) == 0 { world.handle(:move(:shake)) }
    world.tick()
  }

  world.kitchen.batch.kernels.count(kernel => not kernel.is_popped and kernel.moisture == 0)
}

test "no flame that passes without a warning dries out as much as a quarter of any kind" {
  set_time_limit(10m)
  kind = each(Kind.all)
  var flame = 0
  while says_too_low(cook_steadily(kind, flame, 1, world => world.kitchen.scoop.is_pouring())) {
    flame += 1
  }

  expect [1, 2, 3].sum(seed => dried_out_at(kind, flame, seed)) < 3 * 140 / 4
}

test "purple is said to be scorching at a flame that suits yellow" {
  world = cook_steadily(:purple, 60, 1, world => not true_now(world).contains("scorching"))
  expect world.phase is :cooking
}

test "before the first pop, the advice is about the kind in the pan" {
  lines =
    Kind.all.map(kind => true_now(cook_steadily(kind, 75, 1, world => world.kitchen.ticks < 240)))
  expect lines == [
    "The kernels redden as they store heat. Wait for it…",
    "Red corn glows as it stores heat. Keep the flame high…",
    "Purple corn turns pink as it stores heat. Keep the flame low…",
  ]
}

// ## Time to read it

// What's shown at each tick of a batch that's cooked steadily, until its plates.
fn shown_steadily(kind: Kind, flame: Int, seed: Int) -> List<Text> {
  var advice = Advice(World(seed)), shown = List<Text>()
  _ = cook_steadily(kind, flame, seed, world => {
    advice.tick(world)
    shown.push(advice.text(world))
    true
  })

  shown
}

fn without_count(text: Str) -> Str {
  if text.contains("could still pop") { "Some could still pop." } else { text }
}

test "cooked steadily at its own flame, no kind has a line that gives way in under two seconds" {
  set_time_limit(10m)
  (kind, flame) = each((Kind.purple, 40), (Kind.yellow, 60), (Kind.red, 85))
  for seed in 0..10 {
    var since = 0
    shown = shown_steadily(kind, flame, seed)
    for tick in 1..shown.size {
      if without_count(shown[tick]) == without_count(shown[tick - 1]) { continue }
      cannot_wait = shown[tick] is "Nothing more will pop. Serve it!" | "Into the bowl it goes."
      expect cannot_wait or tick - since >= 2 * 60
      since = tick
    }
  }
}

// The flame is the likeliest, since it's what makes the advice change its mind.
fn random_input(edit rng: random.Rng) -> Input {
  match rng.below(40) {
    0 => :choose(Kind.all[rng.below(3)])
    1 => :serve
    2 => :toggle_auto
    3..=5 => :toggle_finishing
    6..=7 => :pause
    8..=15 => :resume
    16..=19 => :move(:shake)
    else => :move(:turn_flame(F32(rng.below(101)) / 100))
  }
}

fn who_is_in_charge(world: World) -> (Bool, Bool) {
  (world.charge is :auto(_), world.charge is :person)
}

// This goes by what happened to the world, where the code goes by the lines.
test "whatever is done, a line has its two seconds unless it mustn't wait, and no more" {
  set_time_limit(5m)
  seed = each(0..4)
  var rng = random.new(seed), world = started([:scoop(:handful)], seed: seed)
  var advice = Advice(world), expected = true_now(world), ticks_shown = 0
  for _ in 0..90 * 60 {
    (ticks, in_charge) = (world.kitchen.ticks, who_is_in_charge(world))
    if rng.chance(0.025) {
      world.handle(random_input(edit rng))
      advice.follow(world)
    } else {
      world.tick()
      advice.tick(world)
      if not world.is_paused { ticks_shown += 1 }
    }

    truth = true_now(world)
    cannot_wait = world.kitchen.ticks < ticks
      or who_is_in_charge(world) != in_charge
      or world.phase is not :cooking
      or truth == "Nothing more will pop. Serve it!"
    if without_count(truth) == without_count(expected) {
      expect advice.text(world) == truth
    } else if cannot_wait or ticks_shown >= 2 * 60 {
      expected = truth
      ticks_shown = 0
    }

    expect without_count(advice.text(world)) == without_count(expected)
  }
}

test "the scorching advice still comes up for yellow at full flame under the lid" {
  var world = started([:choose(:yellow), :move(:turn_flame(1)), :move(:lid_on)])
  var advice = Advice(world)
  while advice.text(world) != "It's scorching! Shake the pan, or turn the flame down." {
    world.tick()
    advice.tick(world)
    expect world.kitchen.ticks < 30 * 60
  }
}
