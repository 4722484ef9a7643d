// A line that says what's happening in the pan, and what to do about it.
import ./kernel { Kernel }
import ./kind { Kind }
import ./kitchen { Kitchen }
import ./world { World }

pub fn advice(world: World) -> Text {
  match world.phase {
    :serving(_) => "Into the bowl it goes."
    :tasting(_) => "Here's how it turned out."
    :cooking if world.charge is :auto(recipe) =>
      "The cook {recipe.plan}. Drag the pan, the lid or the flame to take over."
    :cooking if world.charge is :finishing(_) => "The cook is finishing your batch."
    :cooking => cooking_advice(world.kitchen)
  }
}

fn cooking_advice(kitchen: Kitchen) -> Text {
  (has_started, is_quiet) = (kitchen.batch.pops > 0, kitchen.quiet_ticks > 70)
  could_pop = count_in_pan(kitchen, kernel => kernel.can_pop())
  if kitchen.scoop.is_pouring() { return "In they go." }
  if could_pop == 0 { return "Nothing more will pop. Serve it!" }
  if count_in_pan(kitchen, kernel => kernel.is_scorching()) >= 4 {
    return "It's scorching! Shake the pan, or turn the flame down."
  }

  if kitchen.flame.wanted_strength < lowest_flame(kitchen.batch.kind) and is_quiet {
    return "The flame is too low. Turn it up before they dry out."
  }

  if not has_started { return while_waiting(kitchen.batch.kind) }
  if is_quiet {
    return "{could_pop.with_noun("kernel", "kernels")} could still pop. Shake the pan."
  }

  "Listen to them go!"
}

// Below this, much of a scoop dries out before it can pop.
table lowest_flame(kind: Kind) -> F32 {
  :yellow => 0.4
  :red    => 0.7
  :purple => 0.3
}

table while_waiting(kind: Kind) -> Str {
  :yellow => "The kernels redden as they store heat. Wait for it…"
  :red    => "Red corn glows as it stores heat. Keep the flame high…"
  :purple => "Purple corn turns pink as it stores heat. Keep the flame low…"
}

fn count_in_pan(kitchen: Kitchen, test: fn(Kernel) -> Bool) -> Int {
  var count = 0
  for id, kernel in kitchen.batch.kernels {
    if kitchen.batch.places[id] == :pan and test(kernel) { count += 1 }
  }

  count
}
