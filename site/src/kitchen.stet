// The stove, the pan, the bowl and the corn, and one tick of all that happens among them.
import random { Rng }
import shading { Vec2, direction, mix, smoothstep, vec2 }
import ./batch { Batch, Place, Portion }
import ./bowl
import ./flame { Flame }
import ./heat { Exchange }
import ./kernel { Warmth, degree, follows_rules, room_heat }
import ./kind { Kind }
import ./lid { Lid, Pouring }
import ./pan { Pan }
import ./physics/physics { Physics, Touch, tick_seconds, ticks_per_second }
import ./physics/piece { Piece }
import ./scoop { Scoop }

// Positions in the list of vessels that the physics is given. Later ones have the last word, so the
// lid can't press a piece through the pan.
const lid_vessel = 0
const pan_vessel = 1
const scoop_vessel = 2

// The heat of the air under a closed lid.
const steam_heat = 75 * degree

const blast_radius = 5.5

// No heap rises this far over a rim, which would take it off the top of the stage.
const tallest_heap = 50.0

// A piece in flight rises or falls this slowly only for a few ticks, at the top of its arc.
const resting_speed = 20.0
const settling_ticks = ticks_per_second / 2

// `batch` has what the rules say about each piece, and `pieces` has its motion, in the same order.
// `bursts` has the pieces that popped in the last tick, and `quiet_ticks` counts from the last pop.
// `resting_ticks` counts from when a piece last rose or fell faster than `resting_speed`.
// `heap` is how far the corn stands above the pan's rim, and `ticks` is the batch's time so far.
pub type Kitchen {
  pub readonly batch: Batch,
  pub readonly pieces: List<Piece>,
  pub readonly bursts: List<Size> = [],
  pub readonly ticks: Int = 0,
  pub readonly quiet_ticks: Int = 0,
  pub readonly scoop: Scoop,
  pub pan: Pan = Pan(),
  pub lid: Lid = Lid(),
  pub flame: Flame = Flame(),
  resting_ticks: Int = 0,
  heap: F32 = 0,
  physics: Physics = Physics(),
  rng: Rng,
}
  // Each kernel has one piece that moves, which is open just if the kernel has popped.
  claim @pieces.size == @batch.scoop
  claim every id in 0..@pieces.size { @pieces[id].is_open() == @batch.kernels[id].is_popped }
  claim every id in @bursts { id < @batch.scoop }
  // The scoop has gone within four seconds.
  claim @ticks >= 0 and @scoop.has_kept_pace(@ticks)
  // A kernel keeps its own piece, which is known by the seed of its shape.
  claim every pub method {
    every id in 0..@pieces.size { (old @pieces).get(id)?.seed == @pieces[id].seed }
  }
  // Only a tick cooks a kernel, or changes where it's counted.
  claim every pub method except [tick] { identical(@batch, old @batch) }

// What one tick may do to a kitchen. It has the same kernels, each of which has followed the rules,
// and `bursts` names those that popped, once each.
pub spec fn is_one_tick(before: Kitchen, after: Kitchen) -> Bool {
  after.ticks == before.ticks + 1
    and after.batch.kind == before.batch.kind
    and after.batch.scoop == before.batch.scoop
    and after.batch.pops == before.batch.pops + after.bursts.size
    and every id in 0..after.batch.scoop {
      follows_rules(before.batch.kernels[id], after.batch.kernels[id], after.bursts.has(id))
    }
}

pub fn Kitchen.new(portion: Portion, seed: Int, kind: Kind = :yellow) -> Kitchen {
  claim result.batch.kind == kind
  claim result.batch.scoop == portion.kernels and result.batch.pops == 0

  var rng = random.new(seed)
  batch = Batch(kind, portion.kernels, edit rng)
  scoop = Scoop(batch.scoop)
  pieces = List.filled_by(batch.scoop, id => Piece(scoop.slot(id), rng.below(1_000_000)))
  Kitchen { batch, pieces, scoop, rng }
}

pub fn Kitchen.tick(edit self) {
  claim is_one_tick(old self, self)

  @flame.tick()
  @pan.warm(@flame)
  touches = @move_everything()
  @sort_into_places(touches)
  @heap = @measure_heap(touches)

  @bursts.clear()
  for id, warmth in @warmths(touches) {
    invariant @batch.scoop == old @batch.scoop and @batch.pops == old @batch.pops + @bursts.size
    invariant every burst in @bursts { burst < id }
    invariant every done in 0..id {
      follows_rules((old @batch).kernels[done], @batch.kernels[done], @bursts.has(done))
    }

    invariant every next in id..@batch.scoop { @batch.kernels[next] == (old @batch).kernels[next] }

    if @batch.cook(id, warmth) {
      @pieces[id].open()
      @burst(id)
    }
  }

  @ticks += 1
  @quiet_ticks = if @bursts.is_empty() { @quiet_ticks + 1 } else { 0 }
  is_resting = @pieces.all(piece => piece.body.velocity.y.abs() < resting_speed)
  @resting_ticks = if is_resting { @resting_ticks + 1 } else { 0 }
}

// Whether all the corn has landed.
pub fn Kitchen.has_settled(self) -> Bool { @resting_ticks >= settling_ticks }

fn Kitchen.move_everything(edit self) -> List<Touch> {
  @scoop.steer()
  @pan.steer(@scoop.is_pouring())
  @lid.steer(@pan.vessel.body, @heap, @pouring())
  for id, edit piece in @pieces {
    if @batch.places[id] == :pan {
      piece.looseness = min(piece.looseness + @pan.jolt * 6 * tick_seconds, 1)
    }
  }

  var vessels = [@lid.vessel, @pan.vessel, @scoop.vessel, bowl.shape]
  touches = @physics.tick(edit @pieces, edit vessels)
  @lid.vessel.body = vessels[lid_vessel].body
  @pan.vessel.body = vessels[pan_vessel].body
  @scoop.vessel.body = vessels[scoop_vessel].body
  touches
}

// The pan waits to tip until the scoop has gone.
pub fn Kitchen.pouring(self) -> Pouring {
  if @scoop.is_pouring() { :scoop } else if @pan.is_pouring() { :pan } else { :nothing }
}

// A piece that's flying over the pan is no part of its heap.
fn Kitchen.measure_heap(self, touches: [Touch]) -> F32 {
  var heap: F32 = 0
  for touch in touches {
    at = @pan.vessel.body.to_local(@pieces[touch.piece].body.at)
    if at.x.abs() < pan.rim.x { heap = max(heap, pan.rim.y - at.y) }
  }

  heap
}

pub fn Kitchen.is_covered(self) -> Bool { @lid.is_closed(@pan.vessel.body) }

// A piece in the air still counts toward the last place where it touched something.
fn Kitchen.sort_into_places(edit self, touches: [Touch]) {
  var is_touching = List.filled(@pieces.size, false)
  for touch in touches {
    is_touching[touch.piece] = true
    if touch.other is :piece(other) { is_touching[other] = true }
  }

  for id, piece in @pieces {
    if not is_touching[id] { continue }
    place = @place_at(piece.body.at) else continue
    if place != @batch.places[id] and not @is_kept_from(place, piece.body.at) {
      @batch.move(id, place)
    }
  }
}

// A piece that's on the lid or the pan hasn't yet reached the place that it's held over.
fn Kitchen.is_kept_from(self, place: Place, point: Vec2) -> Bool {
  @lid.vessel.is_under(point) or (place != :pan and @pan.vessel.is_under(point))
}

fn Kitchen.place_at(self, point: Vec2) -> Place? {
  if @pan.vessel.holds(point, if @pan.is_tipped() { 0 } else { tallest_heap }) { return :pan }
  if bowl.shape.holds(point, tallest_heap) { return :bowl }

  // Anything else that's lower than the pan's rim is on the floor's heap, or on its way there.
  if point.y > pan.home.y + pan.rim.y { :floor } else { none }
}

fn Kitchen.warmths(self, touches: [Touch]) -> List<Warmth> {
  var exchange = Exchange(@batch.kernels)
  pan_air = if @is_covered() { steam_heat } else { room_heat }
  for id, place in @batch.places {
    exchange.with_air(id, if place == :pan { pan_air } else { room_heat })
  }

  for touch in touches {
    if touch.other is :piece(other) { exchange.between(touch.piece, other) }
    if touch.other == :vessel(pan_vessel) {
      piece = @pieces[touch.piece]
      exchange.with_pan(touch.piece, @pan.degrees_at(piece.body.at), piece.looseness > 0.3)
    }
  }

  exchange.warmths()
}

// The piece jumps with a somersault, and kicks away whatever is near. Only the stronger pops
// get clear of the pile.
fn Kitchen.burst(edit self, id: Size) {
  center = @pieces[id].body.at
  for edit neighbor in @pieces {
    away = neighbor.body.at - center
    nearness = smoothstep(blast_radius, 1, away.length())
    neighbor.body.velocity += away.normalize_or_zero() * (80 * nearness)
    neighbor.looseness = max(neighbor.looseness, 0.65 * nearness)
  }

  (aim, power) = @rng.float32_pair()
  edit piece = @pieces[id]
  if power > 0.5 { piece.leap_seconds = 0.12 }
  piece.body.velocity += direction(mix(-2.1, -1.04, aim)) * mix(90, 175, power)
  piece.body.spin = mix(-40, 40, aim)
  @bursts.push(id)
}

// Tosses up the pieces that are near a point.
pub fn Kitchen.flick(edit self, point: Vec2, power: F32 = 1) {
  for edit piece in @pieces {
    away = piece.body.at - point
    piece.body.velocity += vec2(away.x * 14, -165 * power)
      * smoothstep(blast_radius, 3, away.length())
  }
}
