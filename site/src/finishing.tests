import shading { vec2 }
import ./advice { Advice }
import ./batch { Portion }
import ./cooking { idle, on_pan, read_help, run, run_to_first_pop, started }
import ./world { Input, World, tamper }

fn handed_over(kind: Kind, seed: Int = 1, portion: Portion = :regular) -> World {
  started([:choose(kind), :scoop(portion), :toggle_finishing], seed: seed)
}

// Returns how many ticks it took for serving to begin.
fn leave_with_cook(edit world: World) -> Int {
  for ticks in 1..=45 * 60 {
    expect world.charge is :finishing(_)
    world.tick()
    if world.phase is not :cooking { return ticks }
  }

  panic("The cook never served.")
}

fn perfect_in_pan(kitchen: Kitchen) -> Int {
  var count = 0
  for id, kernel in kitchen.batch.kernels {
    if kitchen.batch.places[id] == :pan and kernel.grade() == :perfect { count += 1 }
  }

  count
}

test "asked at once, the cook waits for the scoop, and cooks each kind well at its own flame" {
  set_time_limit(10m)
  (kind, flame) = each((Kind.yellow, 0.6), (Kind.red, 0.85), (Kind.purple, 0.4))
  var perfect = 0
  for seed in 0..10 {
    var world = handed_over(kind, seed: seed)
    while world.kitchen.scoop.is_pouring() {
      expect not world.kitchen.is_covered()
      world.tick()
    }

    run(edit world, 1)
    expect world.kitchen.is_covered() and world.kitchen.flame.strength.is_near(F32(flame), 0.001)
    _ = leave_with_cook(edit world)
    perfect += perfect_in_pan(world.kitchen)
  }

  expect perfect >= 10 * 126
}

test "the cook takes a batch that has gone cold just as it stands, and heats it again" {
  set_time_limit(10m)
  var popped = 0
  for seed in 0..10 {
    var world = started([:choose(:yellow), :scoop(:regular), :move(:lid_on)], seed: seed)
    while world.kitchen.batch.pops < 30 { world.tick() }
    for move in [Move.turn_flame(0), :slide_flame(-100)] { world.handle(:move(move)) }
    run(edit world, 20)
    before = copy world.kitchen
    world.handle(:toggle_finishing)
    expect world.kitchen.batch == before.batch and world.kitchen.pieces == before.pieces

    run(edit world, 3)
    expect world.kitchen.flame.x.is_near(-16, 0.01)
    expect world.kitchen.flame.strength.is_near(0.6, 0.001)
    expect world.phase is :cooking and world.kitchen.batch.pops == before.batch.pops
    _ = leave_with_cook(edit world)
    popped += world.kitchen.batch.pops
  }

  expect popped >= 10 * 120
}

test "the cook shakes at the first pop, and then every two seconds" {
  var world = handed_over(:yellow, portion: :handful), shakes = List<Int>()
  while world.kitchen.batch.pops == 0 {
    expect world.kitchen.pan.mitt_opacity == 0
    world.tick()
  }

  // The mitt fades in for as long as a shake lasts.
  var was_shaking = false
  for tick in 0..5 * 60 {
    opacity = world.kitchen.pan.mitt_opacity
    world.tick()
    is_shaking = world.kitchen.pan.mitt_opacity >= opacity
    if is_shaking and not was_shaking { shakes.push(tick) }
    was_shaking = is_shaking
  }

  expect shakes == [0, 120, 240]
}

test "the cook serves at once when nothing more will pop" {
  set_time_limit(2m)
  var world = started([:choose(:red), :scoop(:regular), :move(:turn_flame(0.45))])
  while Advice(world).text(world) != "Nothing more will pop. Serve it!" { world.tick() }
  world.handle(:toggle_finishing)
  expect leave_with_cook(edit world) == 1
}

// The cook's flame leaves nothing to pop well within 45 seconds, so this turns it off unseen.
fn hand_over_without_gas(edit world: World) {
  world.handle(:toggle_finishing)
  tamper(edit world, (edit kitchen) => kitchen.flame.turn_to(0))
}

test "the cook serves 45 seconds after it was last asked, apart from any time in the help" {
  set_time_limit(2m)
  var world = idle()
  hand_over_without_gas(edit world)
  if each(false, true) {
    run(edit world, 10)
    world.handle(:toggle_finishing)
    hand_over_without_gas(edit world)
  }

  run(edit world, 20)
  read_help(edit world, 60 * 60, [:toggle_finishing])
  for _ in 0..25 * 60 {
    expect world.phase is :cooking and world.charge is :finishing(_)
    world.tick()
  }

  expect world.phase is :serving(_) and world.charge is :person
}

test "a pan that's handed over in mid-pour gets its lid, and what was poured doesn't hold it up" {
  set_time_limit(2m)
  var world = started([:choose(:red), :scoop(:regular), :move(:turn_flame(0))], seconds: 4)
  for input in [Input.press(on_pan), :point(vec2(40, -27))] { world.handle(input) }
  while world.kitchen.batch.tally().pan > 125 { world.tick() }
  world.handle(:toggle_finishing)
  run(edit world, 4)
  expect world.kitchen.is_covered() and world.kitchen.batch.tally().pan > 0
  expect leave_with_cook(edit world) < 40 * 60
  expect world.kitchen.batch.kernels.any(kernel => kernel.can_pop())
}

test "a batch that's taken back is left as the cook had it, and can be handed over again" {
  set_time_limit(2m)
  var world = handed_over(:red)
  run_to_first_pop(edit world)
  before = copy world.kitchen
  world.handle(each(Input.move(:shake), :toggle_finishing, :press(vec2(-16, -5))))
  expect world.charge is :person and world.kitchen.batch == before.batch
  expect world.kitchen.flame == before.flame and world.kitchen.lid == before.lid

  run(edit world, 3)
  for _ in 0..30 * 60 {
    world.tick()
    expect world.phase is :cooking and world.kitchen.pan.mitt_opacity < 0.01
  }

  expect world.kitchen.flame.wanted_strength == 0.85 and world.kitchen.lid.is_put_on()
  world.handle(:toggle_finishing)
  _ = leave_with_cook(edit world)
}

test "whatever takes over from Auto takes the batch back, and nothing else does" {
  (input, takes_over) = each(
    (Input.move(:lid_off), true),
    (Input.serve, true),
    (Input.press(on_pan), true),
    (Input.press(vec2(-46, -64)), true),
    (Input.press(vec2(50, -4)), false),
    (Input.point(on_pan), false),
    (Input.release, false),
    (Input.pause, false),
  )
  for start in [World(1), handed_over(:yellow)] {
    var world = copy start
    world.handle(input)
    expect world.charge == (if takes_over { :person } else { start.charge })
    expect world.kitchen.batch == start.kitchen.batch
  }
}

test "a size, a kind and Auto replace the batch, and the cook stops finishing" {
  var world = handed_over(:purple)
  run(edit world, 1)
  input = each(Input.scoop(:handful), :choose(:red), :toggle_auto)
  world.handle(input)
  expect world.charge == (if input is :toggle_auto { :auto(:overflow) } else { :person })
  expect world.kitchen.ticks == 0 and world.kitchen.flame.wanted_strength == 0.6
}

test "a hand lets go of the pan as it's handed over" {
  var world = started([:choose(:yellow), :scoop(:handful)], seconds: 4)
  for input in [Input.press(on_pan), :point(vec2(-26, -35))] { world.handle(input) }
  run(edit world, 1)
  expect world.kitchen.pan.offset.x < -9
  for input in [Input.toggle_finishing, :point(vec2(40, -27))] { world.handle(input) }
  run(edit world, 1)
  world.handle(:release)
  expect world.kitchen.pan.offset.length() < 0.01 and world.charge is :finishing(_)
}

test "the cook can't be asked while Auto is on, and leaves the plates of a batch that it finishes" {
  set_time_limit(2m)
  var world = World(1)
  world.handle(:toggle_finishing)
  expect world.charge == :auto(:fountain) and not world.kitchen.lid.is_put_on()
  for input in [Input.toggle_auto, :toggle_finishing] { world.handle(input) }
  _ = leave_with_cook(edit world)
  for _ in 0..75 {
    world.handle(:toggle_finishing)
    expect world.charge is :person and world.kitchen.flame.wanted_strength == 0
    run(edit world, 1)
  }

  expect world.phase is :tasting(tasting) and tasting.age > 60
}

// The foot of the red jar is within reach of a closed lid's knob, though the lid doesn't hide it.
test "a tap on a bare jar replaces the batch before the first pop, and after it the cook goes on" {
  var world = handed_over(:purple)
  at = each(vec2(-0.5, -59), vec2(-0.5, -55.2))
  run(edit world, 5)
  var early = copy world
  early.handle(:press(at))
  expect early.kind() == :red and early.charge is :person and not early.is_cooks_batch

  run_to_first_pop(edit world)
  before = copy world
  for input in [Input.press(at), :release] { world.handle(input) }
  expect world.charge == before.charge and world.kitchen.batch == before.kitchen.batch

  // For a person who's cooking, the tap does what it would do anywhere else.
  for input in [Input.toggle_finishing, :press(at)] { world.handle(input) }
  expect (world.grip is not none) == (at.y > -56)
}

test "the cook gets even too much to the plates" {
  set_time_limit(3m)
  var world = handed_over(each(Kind.all), portion: :too_much)
  _ = leave_with_cook(edit world)
  run(edit world, 13)
  expect world.phase is :tasting(tasting) and tasting.score.tally.bowl > 140
}
