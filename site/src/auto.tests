// Lets the cook make one recipe, and checks the world's rules at every tick.
import ./cooking { checked_tick, run }
import ./tasting { Score }
import ./world { Input, World, making }

fn score_of(recipe: Recipe) -> Score {
  var world = making(recipe)
  for _ in 0..90 * 60 {
    checked_tick(edit world)
    if world.phase is :tasting(tasting) { return tasting.score }
  }

  panic("The cook never served.")
}

test "each of the cook's recipes turns out in its own way" {
  set_time_limit(2m)
  expect score_of(:careful).verdict() == "Flawless. Not one wasted!"
  expect score_of(:overflow).verdict() == "The floor ate well"
  expect score_of(:forgetful).verdict() == "Somebody open a window"
  expect score_of(:timid).verdict() == "Mind your teeth"
}

test "the cook goes on to the next recipe, until a person takes hold of something" {
  var world = World(1)
  run(edit world, 50)
  expect world.charge == :auto(:overflow) and world.kitchen.batch.scoop == 280
  world.handle(:point(vec2(-16, -30)))
  expect world.charge is :auto(_)
  world.handle(:press(vec2(-16, -30)))
  expect world.charge is :person
}

test "any control takes over from the cook" {
  var world = World(1)
  world.handle(each(Input.move(:shake), :serve, :scoop(:handful), :choose(:red), :toggle_auto))
  expect world.charge is :person
}

test "the cook makes all six recipes in turn" {
  var made: List<Recipe> = [:fountain]
  for k in 0..6 { made.push(made[k].next()) }
  expect Set.of(made).size == 6 and made[6] == :fountain
}

test "the cook uses all three kinds, and opens with yellow" {
  world = World(1)
  expect world.charge is :auto(first) and world.kind() == first.kind
  kinds = Recipe.all.map(recipe => making(recipe).kind())
  expect kinds[0] == :yellow and Set.of(kinds).size == 3
}
