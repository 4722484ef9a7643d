import shading { vec2 }
import ./cooking { checked_tick, held_with_lid_on, idle, on_pan, place_by_eye, run, started }
import ./lid { Pose }
import ./pan
import ./tasting { Score }

// Other files' tests use these two, which are here because they reach what's private to a World.

// A world in which Auto has just started a recipe.
pub fn making(recipe: Recipe, seed: Int = 1) -> World {
  var world = World(seed)
  world.start_recipe(recipe)
  world
}

// Changes the kitchen with no input.
pub fn tamper(edit world: World, change: fn(edit Kitchen)) { change(edit world.kitchen) }

test "a batch's time runs from its scoop to its plates, to the nearest tenth of a second" {
  var world = World(1), ticks = 0
  run(edit world, 2)
  world.handle(:scoop(:handful))
  while world.phase is not :tasting(_) {
    if ticks == 4 * 60 { world.handle(:serve) }
    world.tick()
    ticks += 1
    expect (F64(world.tenths()) / 10.0 - F64(ticks) / 60.0).abs() < 0.0501
  }

  at_plates = world.tenths()
  run(edit world, 2)
  expect world.tenths() == at_plates
}

test "each pop is announced once" {
  var world = started([:scoop(:handful), :move(:turn_flame(1))]), announced = 0
  for tick in 0..16 * 60 {
    // It's still popping as it's carried to the bowl.
    if tick == 7 * 60 { world.handle(:serve) }
    world.tick()
    announced += world.pops().size
  }

  expect world.phase is :tasting(_) and announced == world.kitchen.batch.pops > 20
}

test "each scoop has kernels of its own" {
  var world = World(1)
  first = copy world.kitchen.batch.kernels
  world.handle(:scoop(:regular))
  expect world.kitchen.batch.kernels != first
}

test "a kind keeps the size of scoop, and a size keeps the kind" {
  var world = World(1)
  expect world.kind() == :yellow
  world.handle(:scoop(:too_much))
  world.handle(:choose(:red))
  expect world.kind() == :red and world.kitchen.batch.scoop == 280
  world.handle(:scoop(:handful))
  expect world.kind() == :red and world.kitchen.batch.scoop == 70
}

// ## The cook

// Lets the cook make one recipe, and checks the world's rules at every tick.
fn score_of(recipe: Recipe) -> Score {
  var world = making(recipe)
  for _ in 0..90 * 60 {
    checked_tick(edit world)
    if world.phase is :tasting(tasting) { return tasting.score }
  }

  panic("The cook never served.")
}

test "each of the cook's recipes turns out in its own way" {
  set_time_limit(2m)
  expect score_of(:careful).verdict() == "Flawless. Not one wasted!"
  expect score_of(:overflow).verdict() == "The floor ate well"
  expect score_of(:forgetful).verdict() == "Somebody open a window"
  expect score_of(:timid).verdict() == "Mind your teeth"
}

test "the cook goes on to the next recipe, until a person takes hold of something" {
  var world = World(1)
  run(edit world, 50)
  expect world.charge == :auto(:overflow) and world.kitchen.batch.scoop == 280
  world.handle(:point(vec2(-16, -30)))
  expect world.charge is :auto(_)
  world.handle(:press(vec2(-16, -30)))
  expect world.charge is :person
}

test "a kernel that's squeezed by a pop doesn't shoot through the bottom of the pan" {
  var world = making(:fountain, seed: 100)
  run(edit world, 11)
  for _ in 0..30 {
    expect world.kitchen.pieces[107].body.at.y < pan.home.y
    world.tick()
  }
}

test "any control takes over from the cook" {
  var world = World(1)
  world.handle(each(Input.move(:shake), :serve, :scoop(:handful), :choose(:red), :toggle_cook))
  expect world.charge is :person
}

test "the cook makes all six recipes in turn" {
  var made: List<Recipe> = [:fountain]
  for k in 0..6 { made.push(made[k].next()) }
  expect Set.of(made).size == 6 and made[6] == :fountain
}

test "the cook uses all three kinds, and opens with yellow" {
  var world = World(1), kinds = List<Kind>()
  expect world.charge is :auto(first) and world.kind() == first.kind
  for recipe in Recipe.all {
    world.start_recipe(recipe)
    kinds.push(world.kind())
  }

  expect kinds[0] == :yellow and Set.of(kinds).size == 3
}

// ## The help

fn read_help(edit world: World, ticks: Int, meanwhile: [Input]) {
  world.handle(:pause)
  for input in meanwhile { world.handle(input) }
  for _ in 0..ticks {
    world.tick()
    expect world.pops().is_empty()
  }

  world.handle(:resume)
}

test "a batch that's paused after every tick goes just the same, from scoop to tasting" {
  set_time_limit(2m)
  var steady = making(:forgetful)
  var interrupted = copy steady
  while steady.charge == :auto(:forgetful) {
    steady.tick()
    interrupted.tick()
    read_help(edit interrupted, 3, [:point(vec2(0, -30)), :move(:shake), :serve, :toggle_cook])
    expect interrupted.kitchen.pieces == steady.kitchen.pieces
    expect interrupted.kitchen.batch == steady.kitchen.batch
    expect interrupted.phase == steady.phase and interrupted.charge == steady.charge
  }
}

// The cook's flame leaves nothing to pop well within 45 seconds, so this turns it off unseen.
fn hand_over_without_gas(edit world: World) {
  world.handle(:toggle_finishing)
  world.kitchen.flame.turn_to(0)
}

test "the cook serves 45 seconds after it was last asked, apart from any time in the help" {
  set_time_limit(2m)
  var world = idle()
  hand_over_without_gas(edit world)
  if each(false, true) {
    run(edit world, 10)
    world.handle(:toggle_finishing)
    hand_over_without_gas(edit world)
  }

  run(edit world, 20)
  read_help(edit world, 60 * 60, [:toggle_finishing])
  for _ in 0..25 * 60 {
    expect world.phase is :cooking and world.charge is :finishing(_)
    world.tick()
  }

  expect world.phase is :serving(_) and world.charge is :person
}

test "a hand can't drag the pan from behind the help, but it can keep hold or let go" {
  var world = held_with_lid_on(:handful)
  lets_go = each(false, true)
  world.handle(:point(on_pan - vec2(8, 0)))
  run(edit world, 1)
  before = copy world.kitchen.pan.vessel
  read_help(
    edit world,
    60,
    if lets_go { [:point(vec2(60, -30)), :release] } else { [:point(vec2(60, -30))] },
  )
  expect world.kitchen.pan.vessel == before
  run(edit world, 2)
  expect world.kitchen.pan.offset.x.is_near(if lets_go { 0 } else { -8 }, 0.01)
}

// ## The rules

type Antic =
  | drag(i8, i8, i8, i8)
  | yank_pan(i8, i8)
  | swing_lid(i8, i8, i8)
  | flame(u8)
  | shake
  | lid_on
  | release

fn inputs_for(antic: Antic) -> List<Input> {
  match antic {
    :drag(x, y, to_x, to_y) => [:press(point(x, y)), :point(point(to_x, to_y))]
    :yank_pan(x, y) => [:press(vec2(-16, -28)), :point(point(x, y))]
    :swing_lid(x, y, angle) => [:move(:hold_lid(Pose { at: point(x, y), angle: F32(angle) }))]
    :flame(percent) => [:move(:turn_flame(F32(percent) / 100))]
    :shake => [:move(:shake)]
    :lid_on => [:move(:lid_on)]
    :release => [:release]
  }
}

fn point(x: i8, y: i8) -> Vec2 { vec2(F32(x), F32(y) / 2 - 30) }

test "however roughly it's played with, each piece ends up counted where it lies" (
  antics: [Antic; 8],
) {
  set_time_limit(6m)
  var world = started([:scoop(:handful), :move(:turn_flame(1))], seconds: 5)
  for antic in antics {
    for input in inputs_for(antic) { world.handle(input) }
    for _ in 0..30 { checked_tick(edit world) }
  }

  // The lid is held on edge, so that nothing stays on it.
  world.handle(:release)
  world.handle(:move(:hold_lid(Pose { at: vec2(-70, -72), angle: 1.57 })))
  world.handle(:move(:turn_flame(0)))
  run(edit world, 7)
  for id, piece in world.kitchen.pieces {
    if piece.body.velocity.length() < 1 {
      expect world.kitchen.batch.places[id] == place_by_eye(piece.body.at)
    }
  }
}

test "wherever the pan is dragged, it never meets the scoop or lets corn through" (
  portion: Portion,
  drags: [(i8, i8); 3],
) {
  set_time_limit(6m)
  var world = started([:scoop(portion)])
  world.handle(:press(vec2(-16, -28)))
  for (x, y) in drags {
    world.handle(:point(point(x, y)))
    for _ in 0..70 {
      checked_tick(edit world)
      kitchen = world.kitchen
      if kitchen.scoop.is_pouring() {
        expect kitchen.scoop.vessel.corners().all(corner => not kitchen.pan.vessel.holds(corner, 0))
      }
    }
  }
}

// The corn is popping when the antics begin, and the lid is left wherever they leave it.
test "with any scoop, a piece is counted where it lies unless it's on the lid" (
  portion: Portion,
  seed: u16,
  antics: [Antic; 6],
) {
  set_time_limit(15m)
  var world = started([:scoop(portion), :move(:turn_flame(1))], seconds: 7, seed: seed)
  for antic in antics {
    for input in inputs_for(antic) { world.handle(input) }
    for _ in 0..30 { checked_tick(edit world) }
  }

  world.handle(:release)
  world.handle(:move(:turn_flame(0)))
  for _ in 0..5 * 60 { checked_tick(edit world) }
  kitchen = world.kitchen
  for id, piece in kitchen.pieces {
    (at, place) = (piece.body.at, kitchen.batch.places[id])
    if piece.body.velocity.length() >= 1 or is_over_lid_by_eye(kitchen, at, 2) { continue }

    // The lid can pinch a piece against the pan's rim, with its middle just outside.
    is_pinched = place == :pan and at.y < -39 and (at.x + 16).abs() < 35
    expect is_pinched or place == place_by_eye(at)
  }
}

test "however roughly it was played with, the cook closes the pan on the stove, and serves" (
  antics: [Antic; 6],
) {
  set_time_limit(10m)
  var world = idle()
  for antic in antics {
    for input in inputs_for(antic) { world.handle(input) }
    for _ in 0..30 { world.tick() }
  }

  world.handle(:toggle_finishing)
  for tick in 0..45 * 60 {
    if world.phase is not :cooking { break }
    checked_tick(edit world)
    if tick == 5 * 60 and world.kitchen.batch.pops == 0 and world.phase is :cooking {
      expect world.kitchen.is_covered() and world.kitchen.pan.offset.length() < 0.1
    }
  }

  expect world.phase is not :cooking
}

// Whether a plumb line from a point passes within `slack` of the lid, taken as a smooth dome.
fn is_over_lid_by_eye(kitchen: Kitchen, at: Vec2, slack: F32) -> Bool {
  for depth in 0..80 {
    local = kitchen.lid.vessel.body.to_local(at + vec2(0, F32(depth)))
    x = local.x.clamp(-35, 35)
    if (local - vec2(x, min(x * x / 140 - 6.7, 0))).length() < slack { return true }
  }

  false
}
