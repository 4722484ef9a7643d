// One scoop of kernels, and where each of them is. Other modules can cook a piece or move it, but
// can't add one or take one away.
import random { Rng }
import ./kernel { Grade, Kernel, Reason, Warmth, degree, follows_rules, scorched_at }
import ./kind { Kind }

pub table Portion | kernels: Size | label: Str {
  handful         | 70            | "Handful"
  regular         | 140           | "Regular"
  too_much        | 280           | "Too much"
}

pub type Place = pan | bowl | floor

pub data Tally { pan: Int, bowl: Int, floor: Int }

pub type Batch {
  pub readonly kind: Kind,
  pub readonly scoop: Size,
  pub readonly kernels: List<Kernel>,
  pub readonly places: List<Place>,
  pub readonly pops: Int = 0,
}
  // Every kernel of the scoop is still here, in just one place.
  claim @kernels.size == @scoop and @places.size == @scoop
  // There has been exactly one pop for each popped kernel.
  claim @pops == @kernels.count(kernel => kernel.is_popped)
  claim every method { @kind == old @kind and @scoop == old @scoop }

pub fn Batch.new(kind: Kind, scoop: Size, edit rng: Rng) -> Batch {
  claim result.kind == kind and result.scoop == scoop and result.pops == 0
  claim every place in result.places { place == :pan }

  var kernels = List<Kernel>()
  for _ in 0..scoop { kernels.push(random_kernel(kind, edit rng)) }
  Batch { kind, scoop, kernels, places: List.filled(scoop, Place.pan) }
}

// A few kernels have cracked hulls, and have lost most of their moisture in the jar.
fn random_kernel(kind: Kind, edit rng: Rng) -> Kernel {
  ((driest, wettest), (coolest, hottest)) = (kind.moistures(), kind.bursting_heats())
  is_cracked = rng.chance(0.04)
  moisture = if is_cracked { rng.between(100, 600) } else { rng.between(driest, wettest) }
  Kernel(rng.between(coolest, hottest), kind.scorching(), moisture, is_cracked)
}

// Cooks one piece for a tick, and returns true if that pops it.
pub fn Batch.cook(edit self, id: Size, warmth: Warmth) -> Bool {
  require id < @scoop
  claim follows_rules((old @kernels)[id], @kernels[id], result)
  claim @pops == old @pops + (if result { 1 } else { 0 })
  claim every other in 0..@scoop { other == id or @kernels[other] == (old @kernels)[other] }
  claim @scoop == old @scoop and @places == old @places

  has_popped = @kernels[id].cook(warmth)
  if has_popped { @pops += 1 }
  has_popped
}

pub fn Batch.move(edit self, id: Size, place: Place) {
  require id < @scoop
  claim @places[id] == place
  claim every other in 0..@scoop { other == id or @places[other] == (old @places)[other] }
  claim identical(self, Batch { ..old self, places: @places })

  @places[id] = place
}

pub fn Batch.tally(self) -> Tally {
  claim result.pan + result.bowl + result.floor == @scoop
  claim result.pan == @places.count(place => place == :pan)
  claim result.bowl == @places.count(place => place == :bowl)
  claim result.floor == @places.count(place => place == :floor)

  var tally = Tally { pan: 0, bowl: 0, floor: 0 }
  for place in @places {
    match place {
      :pan => tally.pan += 1
      :bowl => tally.bowl += 1
      :floor => tally.floor += 1
    }
  }

  tally
}

pub fn Batch.can_pop_in_pan(self) -> Bool {
  claim result == any id in 0..@scoop {
    @places[id] == :pan and not @kernels[id].is_popped and @kernels[id].moisture > 0
  }

  for id, kernel in @kernels {
    if @places[id] == :pan and kernel.can_pop() { return true }
  }

  false
}

// The pieces in the bowl that have this grade. A piece has one grade, so the three lists share out
// the bowl with nothing left over and nothing twice.
pub fn Batch.served(self, grade: Grade) -> List<Size> {
  claim every id in 0..@scoop {
    result.has(id) == (@places[id] == :bowl and @kernels[id].grade() == grade)
  }

  claim result.size == count_in_bowl(self, grade, @scoop)
  claim every id in result { id < @scoop }
  claim every at in 1..result.size { result[at - 1] < result[at] }

  var ids = List<Size>()
  for id in 0..@scoop {
    if @places[id] == :bowl and @kernels[id].grade() == grade { ids.push(id) }
  }

  ids
}

// How many of the kernels in the bowl are stubborn for this reason.
pub fn Batch.stubborn_for(self, reason: Reason) -> Size {
  claim result == count_for_reason(self, reason, @scoop)

  var count = 0
  for id in 0..@scoop {
    if @places[id] == :bowl and @kernels[id].reason() == reason { count += 1 }
  }

  count
}

// How many kernels had a sound hull, and aren't a perfect piece in the bowl.
pub fn Batch.wasted(self) -> Size {
  claim result == range_list(0, @scoop).count(id => is_wasted(self, id))
  claim result <= @scoop

  var count = 0
  for id, kernel in @kernels {
    is_enjoyed = @places[id] == :bowl and kernel.grade() == :perfect
    if not kernel.is_cracked and not is_enjoyed { count += 1 }
  }

  count
}

spec fn is_wasted(batch: Batch, id: Int) -> Bool {
  require 0 <= id < batch.scoop

  kernel = batch.kernels[id]
  not kernel.is_cracked
    and (batch.places[id] != :bowl or not kernel.is_popped or kernel.scorch >= scorched_at)
}

// How many of the pieces before `end` are in the bowl, and have this grade.
pub spec fn count_in_bowl(batch: Batch, grade: Grade, end: Size) -> Int {
  require end <= batch.scoop

  range_list(0, end).count(id => batch.places[id] == :bowl and batch.kernels[id].grade() == grade)
}

pub proof fn grades_add_up(batch: Batch, end: Size) {
  require end <= batch.scoop
  claim count_in_bowl(batch, :perfect, end)
      + count_in_bowl(batch, :scorched, end)
      + count_in_bowl(batch, :stubborn, end)
    == batch.places[..end].count(place => place == :bowl)

  if end > 0 { grades_add_up(batch, end - 1) }
}

// How many of the kernels before `end` are in the bowl, and stubborn for this reason.
pub spec fn count_for_reason(batch: Batch, reason: Reason, end: Size) -> Int {
  require end <= batch.scoop

  range_list(0, end).count(id => batch.places[id] == :bowl and batch.kernels[id].reason() == reason)
}

pub proof fn reasons_add_up(batch: Batch, end: Size) {
  require end <= batch.scoop
  claim count_for_reason(batch, :cracked, end)
      + count_for_reason(batch, :dried_out, end)
      + count_for_reason(batch, :needed_longer, end)
    == count_in_bowl(batch, :stubborn, end)

  if end > 0 { reasons_add_up(batch, end - 1) }
}
