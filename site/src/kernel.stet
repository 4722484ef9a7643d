// What heat does to one kernel. Everything here is in whole numbers, and other modules can change a
// Kernel only by cooking it, so these rules hold whatever the rest of the world does.

// Heat is kept in thousandths of a degree Celsius.
pub const degree = 1000
pub const room_heat = 20 * degree
pub const boiling_heat = 100 * degree
pub const most_heat = 500 * degree

// A piece tastes burnt from `scorched_at`, and is black at `most_scorch`.
pub const scorched_at = 4000
pub const most_scorch = 4 * scorched_at

pub type Heat = Int where room_heat <= it <= most_heat
pub type BurstingHeat = Int where boiling_heat < it <= 200 * degree
pub type Scorch = Int where 0 <= it <= most_scorch

// The heat that's gained in one tick, or lost if it's negative.
pub type Warmth = Int where -most_heat <= it <= most_heat

// A popped piece darkens above this heat, by `pace` in each tick for each degree that it's over.
pub data Scorching { heat: Heat, pace: Int } where pace >= 1

pub type Grade = perfect | scorched | stubborn

// Why a kernel is stubborn.
pub type Reason = cracked | dried_out | needed_longer

pub type Kernel {
  pub readonly bursting_heat: BurstingHeat,
  pub readonly scorching: Scorching,
  pub readonly moisture: Size,
  pub readonly is_cracked: Bool,
  pub readonly heat: Heat = room_heat,
  pub readonly scorch: Scorch = 0,
  pub readonly is_popped: Bool = false,
}
  // Nothing makes a popped kernel whole again, or a dry one moist.
  claim every method {
    (@is_popped or not old @is_popped) and @moisture <= old @moisture
  }
  claim @is_popped or @scorch == 0

pub fn Kernel.new(
  bursting_heat: BurstingHeat,
  scorching: Scorching,
  moisture: Size,
  is_cracked: Bool = false,
) -> Kernel {
  Kernel { bursting_heat, scorching, moisture, is_cracked }
}

// Cooks the kernel for one tick, and returns true if that pops it.
pub fn Kernel.cook(edit self, warmth: Warmth) -> Bool {
  claim follows_rules(old self, self, result)
  claim @heat == min(max(old @heat + warmth, room_heat), most_heat)

  // A kernel that stays whole leaks just when it's above boiling and has moisture left.
  claim if not @is_popped {
    (@moisture < old @moisture) == (@heat > boiling_heat and old @moisture > 0)
  }

  // A piece darkens just when it had already popped, and is a whole degree above its scorching
  // heat.
  claim (@scorch > old @scorch)
    == (old @is_popped and @heat >= @scorching.heat + degree and old @scorch < most_scorch)

  @heat = (@heat + warmth).clamp(room_heat, most_heat)
  if @is_scorching() {
    @scorch = min(@scorch + (@heat - @scorching.heat) / degree * @scorching.pace, most_scorch)
  }

  if not @is_leaking() { return false }

  if @heat >= @bursting_heat {
    @is_popped = true
    return true
  }

  // The hotter the steam, the faster it gets out.
  @moisture = max(@moisture - @heat / (20 * degree), 0)
  false
}

// What one tick may do to a kernel, where `pops` says whether a pop was announced.
pub spec fn follows_rules(before: Kernel, after: Kernel, pops: Bool) -> Bool {
  is_ready = after.heat >= before.bursting_heat and before.moisture > 0

  pops == (is_ready and not before.is_popped)
    and after.is_popped == (before.is_popped or pops)
    and after.bursting_heat == before.bursting_heat
    and after.scorching == before.scorching
    and after.is_cracked == before.is_cracked
    and after.moisture <= before.moisture
    and after.scorch >= before.scorch
}

pub fn Kernel.can_pop(self) -> Bool { not @is_popped and @moisture > 0 }

pub fn Kernel.is_leaking(self) -> Bool { @can_pop() and @heat > boiling_heat }

pub fn Kernel.is_scorching(self) -> Bool { @is_popped and @heat > @scorching.heat }

pub fn Kernel.grade(self) -> Grade {
  claim (result == :stubborn) == not @is_popped
  claim (result == :perfect) == (@is_popped and @scorch < scorched_at)

  if not @is_popped { :stubborn } else if @scorch >= scorched_at { :scorched } else { :perfect }
}

pub fn Kernel.reason(self) -> Reason? {
  claim (result is none) == @is_popped
  claim (result == :cracked) == (@is_cracked and not @is_popped)
  claim (result == :needed_longer) == (@can_pop() and not @is_cracked)

  if @is_popped { return none }
  if @is_cracked { :cracked } else if @moisture == 0 { :dried_out } else { :needed_longer }
}

// Over a life of any length, a kernel never pops twice, and never pops once it's dry. `life` has
// the kernel between ticks, and `pops` has what each tick announced.
pub proof fn pops_at_most_once(life: [Kernel], pops: [Bool]) {
  require life.size == pops.size + 1
  require every tick in 0..pops.size { follows_rules(life[tick], life[tick + 1], pops[tick]) }
  claim pops.count(popped => popped) <= 1
  claim if life[0].is_popped or life[0].moisture == 0 { pops.count(popped => popped) == 0 }

  if pops.size > 0 { pops_at_most_once(life[1..], pops[1..]) }
}
