// Flashes, steam, smoke and flakes of hull. They show what the corn is doing, and have no effect on
// it.
import random { Rng }
import shading { Vec2, vec2 }
import ./kitchen { Kitchen }
import ./physics/physics { tick_seconds }

// A puff sets off in any direction at up to `speed`, and then drifts down at `fall`.
pub table Form | seconds: F32 | speed: F32 | fall: F32 {
  flash        | 0.22         | 0          | 0
  chaff        | 0.7          | 70         | 45
  steam        | 1.7          | 9          | -14
  smoke        | 3.2          | 6          | -15
}

// `age` runs from 0 to 1 over the puff's life, and `luck` makes each one look different.
pub data Puff { form: Form, at: Vec2, velocity: Vec2, luck: F32, age: F32 = 0 }

pub type Puffs { pub readonly all: List<Puff> = [], rng: Rng = random.new(1) }

pub fn Puffs.new() -> Puffs { Puffs {} }

pub fn Puffs.tick(edit self, kitchen: Kitchen) {
  for edit puff in @all {
    puff.velocity = puff.velocity.mix(vec2(0, puff.form.fall), 3 * tick_seconds)
    puff.at += puff.velocity * tick_seconds

    // Steam condenses on the lid.
    is_condensing = puff.form == :steam and kitchen.lid.has_in_dome(puff.at)
    puff.age += (if is_condensing { 4 } else { 1 }) * tick_seconds / puff.form.seconds
  }

  @all.retain(puff => puff.age < 1)
  @give_off(kitchen)
}

fn Puffs.give_off(edit self, kitchen: Kitchen) {
  for id in kitchen.bursts {
    for form in [Form.steam, :chaff, :chaff, :chaff, :flash] {
      @add(form, kitchen.pieces[id].body.at)
    }
  }

  // The pieces take turns, so that they don't all puff at once.
  for id, kernel in kitchen.batch.kernels {
    (turn, at) = (id * 7 + kitchen.ticks, kitchen.pieces[id].body.at)
    if turn % 211 == 0 and kernel.is_leaking() { @add(:steam, at) }
    if turn % 41 == 0 and kernel.is_scorching() { @add(:smoke, at) }
  }
}

fn Puffs.add(edit self, form: Form, at: Vec2) {
  (x, y) = @rng.float32_pair()
  @all.push(Puff { form, at, velocity: vec2(x * 2 - 1, y * 2 - 1.6) * form.speed, luck: x })
}
