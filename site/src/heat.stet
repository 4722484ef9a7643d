// How heat gets from the pan to the pieces that touch it, and from piece to piece.
import ./kernel { Kernel, Warmth, degree, most_heat, room_heat }

// Each of these is the share of a difference in heat that crosses in one tick, in ten-thousandths.
// A popped piece is mostly air, so it passes on little and cools quickly.
const pan_to_kernel = 170
const pan_to_popped = 52
const kernel_to_kernel = 130
const through_popped = 6
const kernel_to_air = 3
const popped_to_air = 12

// Adds up what each kernel gains and loses in one tick.
pub type Exchange { kernels: [Kernel], gains: List<Int> }
  claim @gains.size == @kernels.size

pub fn Exchange.new(kernels: [Kernel]) -> Exchange {
  Exchange { kernels, gains: List.filled(kernels.size, 0) }
}

// A popped piece that's tumbling barely touches the pan, so shaking keeps it from scorching.
table share_from_pan(is_popped: Bool, is_tumbling: Bool) -> Int {
  false | _     => pan_to_kernel
  true  | false => pan_to_popped
  true  | true  => pan_to_popped / 4
}

pub fn Exchange.with_pan(edit self, id: Size, pan_degrees: F32, is_tumbling: Bool) {
  share = share_from_pan(@kernels[id].is_popped, is_tumbling)
  pan_heat = (pan_degrees * F32(degree)).to_int_clamped(room_heat, most_heat)
  @gains[id] += flow(pan_heat - @kernels[id].heat, share)
}

pub fn Exchange.with_air(edit self, id: Size, air_heat: Int) {
  share = if @kernels[id].is_popped { popped_to_air } else { kernel_to_air }
  @gains[id] += flow(air_heat - @kernels[id].heat, share)
}

pub fn Exchange.between(edit self, first: Size, second: Size) {
  require first < @kernels.size and second < @kernels.size

  // A touch makes no heat and loses none. It only brings the two pieces' heats closer.
  claim @gains.sum() == (old @gains).sum()
  claim every id in 0..@gains.size {
    id == first or id == second or @gains[id] == (old @gains)[id]
  }

  spec gap = (old @kernels)[second].heat - (old @kernels)[first].heat
  claim min(gap, 0) <= 2 * (@gains[first] - (old @gains)[first]) <= max(gap, 0)

  (a, b) = (@kernels[first], @kernels[second])
  moved = flow(
    b.heat - a.heat,
    if a.is_popped or b.is_popped { through_popped } else { kernel_to_kernel },
  )
  @gains[first] += moved
  @gains[second] -= moved
}

pub fn Exchange.warmths(self) -> List<Warmth> {
  claim result.size == @kernels.size
  claim every id in 0..result.size { result[id] == min(max(@gains[id], -most_heat), most_heat) }

  @gains.map(gain => Warmth(gain.clamp(-most_heat, most_heat)))
}

fn flow(difference: Int, share: Int) -> Int { difference * share / 10_000 }
