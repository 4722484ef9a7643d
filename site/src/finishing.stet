// Finish for me: how the cook finishes a batch that the person has handed over.
import ./flame { stove_x }
import ./kind { Kind }
import ./kitchen { Kitchen }
import ./moves { Move }
import ./physics/physics { ticks_per_second }

const longest_finishing = 45 * ticks_per_second
const ticks_between_shakes = 2 * ticks_per_second

// `asked_at` is by the kitchen's clock, which stops while the world stands still. `popping_ticks`
// counts the ticks since then in which something had popped.
pub type Finishing { pub readonly asked_at: Int, popping_ticks: Int = 0 }

pub fn Finishing.new(asked_at: Int) -> Finishing { Finishing { asked_at } }

// What the cook does on being asked.
pub fn first_moves(kind: Kind) -> List<Move> {
  [:lid_on, :slide_flame(stove_x), :turn_flame(kind.best_flame())]
}

pub fn Finishing.tick(edit self, edit kitchen: Kitchen) {
  // A pan that's handed over in mid-pour sends its lid aside, and gets it back once it's level.
  if not kitchen.lid.is_put_on() and kitchen.pouring() is not :pan {
    Move.lid_on.make(edit kitchen)
  }

  if kitchen.batch.pops == 0 { return }
  if @popping_ticks % ticks_between_shakes == 0 { Move.shake.make(edit kitchen) }
  @popping_ticks += 1
}

// Unlike Auto, this doesn't go by ear, since a pan that's heating again is quiet too.
pub fn Finishing.is_done(self, kitchen: Kitchen) -> Bool {
  is_last_tick = kitchen.ticks - @asked_at >= longest_finishing - 1
  is_last_tick or not kitchen.batch.can_pop_in_pan()
}
