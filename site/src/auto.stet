// Auto: the cook makes one batch after another, each in a different way, until a person takes over.
import shading { sin, vec2 }
import ./batch { Portion }
import ./flame { stove_x }
import ./kind { Kind }
import ./kitchen { Kitchen }
import ./lid { Pose }
import ./moves { Move }
import ./physics/physics { ticks_per_second }

const ticks_between_shakes = 4 * ticks_per_second

pub table Recipe | kind: Kind | portion: Portion | flame: F32 | shakes: Bool | plan: Str {
  fountain       | :yellow    | :regular         | 0.74       | true         | "leaves the lid off"
  overflow       | :yellow    | :too_much        | 0.8        | true         | "hopes the lid will hold"
  careful        | :yellow    | :regular         | 0.6        | true         | "does it by the book"
  bank_shot      | :yellow    | :too_much        | 0.85       | true         | "tries a bank shot off the lid"
  forgetful      | :purple    | :handful         | 1.0        | false        | "turns it up and wanders off"
  timid          | :red       | :regular         | 0.58       | true         | "is afraid of the flame"
}

pub fn Recipe.next(self) -> Recipe { Recipe.all[(Int(self) + 1) % Recipe.all.size] }

table lid_move(recipe: Recipe) -> Move {
  :overflow or :careful             => :lid_on
  :bank_shot                        => :hold_lid(Pose { at: vec2(-20, -58), angle: -0.5 })
  :fountain or :forgetful or :timid => :lid_off
}

// What the cook does in this tick.
pub fn Recipe.moves(self, kitchen: Kitchen) -> List<Move> {
  if kitchen.ticks == 0 { return [:turn_flame(@flame), lid_move(self)] }
  if not @shakes or kitchen.batch.pops == 0 { return [] }
  if kitchen.ticks % ticks_between_shakes == 0 { return [:shake] }
  [:slide_flame(stove_x + sin(F32(kitchen.ticks) / 80) * 10)]
}

// The cook goes by ear, and serves when the pops have died away.
pub fn is_done(kitchen: Kitchen) -> Bool {
  patience = if kitchen.batch.pops > 20 { 2 * ticks_per_second } else { 40 * ticks_per_second }
  kitchen.quiet_ticks > patience
}
