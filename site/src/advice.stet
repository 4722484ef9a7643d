// A line that says what's happening in the pan, and what to do about it. It only reads the world,
// so it can't change how a batch cooks.
import ./auto { Recipe }
import ./kernel { Kernel }
import ./kind { Kind }
import ./kitchen { Kitchen }
import ./physics/physics { ticks_per_second }
import ./world { World }

const reading_ticks = 2 * ticks_per_second

// A pan counts as quiet when it has gone longer than this without a pop.
const lull_ticks = ticks_per_second * 7 / 6

// A tip waits for the line before it to be read. It holds no number of kernels, since it's the same
// line however that changes.
type Line = auto(Recipe) | finishing | pouring | tip(Tip) | spent | serving | tasting
type Tip = scorching | too_low | waiting | stalled | popping

// The line that's shown, and for how many of the world's ticks it has been.
pub type Advice { line: Line, age: Int = 0 }

pub fn Advice.new(world: World) -> Advice { Advice { line: line_for(world) } }

// Call this after each of the world's ticks.
pub fn Advice.tick(edit self, world: World) {
  spec aged = old @age + (if world.is_paused { 0 } else { 1 })
  claim has_followed(old @line, aged, world, @line, @age)

  if not world.is_paused { @age += 1 }
  @follow(world)
}

// Call this after each input.
pub fn Advice.follow(edit self, world: World) {
  claim has_followed(old @line, old @age, world, @line, @age)

  line = line_for(world)
  is_from_cook = @line is :auto(_) | :finishing
  must_wait = line is :tip(_) and not is_from_cook and @age < reading_ticks
  if line != @line and not must_wait { self = Advice { line } }
}

// A line stays for two seconds, and then gives way at once to what's true. A new batch, a change of
// who's in charge, serving, the plates and a pan with nothing left to pop don't wait.
spec fn has_followed(before: Line, age: Int, world: World, after: Line, new_age: Int) -> Bool {
  cannot_wait = world.kitchen.scoop.is_pouring()
    or world.charge is not :person
    or before is :auto(_) | :finishing
    or world.phase is not :cooking
    or not world.kitchen.batch.can_pop_in_pan()
  after == (if cannot_wait or age >= 2 * 60 { line_for(world) } else { before })
    and new_age == (if after == before { age } else { 0 })
}

pub fn Advice.text(self, world: World) -> Text {
  match @line {
    :auto(recipe) => "The cook {recipe.plan}. Drag the pan, the lid or the flame to take over."
    :finishing => "The cook is finishing your batch."
    :pouring => "In they go."
    :tip(:scorching) => "It's scorching! Shake the pan, or turn the flame down."
    :tip(:too_low) => "The flame is too low. Turn it up before they dry out."
    :tip(:waiting) => while_waiting(world.kind())
    :tip(:stalled) => {
      could_pop = count_in_pan(world.kitchen, kernel => kernel.can_pop())
      "{could_pop.with_noun("kernel", "kernels")} could still pop. Shake the pan."
    }
    :tip(:popping) => "Listen to them go!"
    :spent => "Nothing more will pop. Serve it!"
    :serving => "Into the bowl it goes."
    :tasting => "Here's how it turned out."
  }
}

// What's true at this moment.
fn line_for(world: World) -> Line {
  match world.phase {
    :serving(_) => :serving
    :tasting(_) => :tasting
    :cooking if world.charge is :auto(recipe) => :auto(recipe)
    :cooking if world.charge is :finishing(_) => :finishing
    :cooking => cooking_line(world.kitchen)
  }
}

fn cooking_line(kitchen: Kitchen) -> Line {
  if kitchen.scoop.is_pouring() { return :pouring }
  if kitchen.batch.can_pop_in_pan() { :tip(tip_for(kitchen)) } else { :spent }
}

fn tip_for(kitchen: Kitchen) -> Tip {
  is_quiet = kitchen.quiet_ticks > lull_ticks
  if count_in_pan(kitchen, kernel => kernel.is_scorching()) >= 4 { return :scorching }
  if kitchen.flame.wanted_strength < kitchen.batch.kind.lowest_flame() and is_quiet {
    return :too_low
  }

  if kitchen.batch.pops == 0 { return :waiting }
  if is_quiet { :stalled } else { :popping }
}

table while_waiting(kind: Kind) -> Str {
  :yellow => "The kernels redden as they store heat. Wait for it…"
  :red    => "Red corn glows as it stores heat. Keep the flame high…"
  :purple => "Purple corn turns pink as it stores heat. Keep the flame low…"
}

fn count_in_pan(kitchen: Kitchen, test: fn(Kernel) -> Bool) -> Int {
  var count = 0
  for id, kernel in kitchen.batch.kernels {
    if kitchen.batch.places[id] == :pan and test(kernel) { count += 1 }
  }

  count
}
