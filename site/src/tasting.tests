import random
import ./batch { Place }
import ./kernel { degree }

test "each piece in the bowl gets one seat, on its own grade's plate" (
  fates: List<(Grade, Place)>,
) {
  var rng = random.new(1)
  var cooked = Batch(:yellow, fates.size, edit rng)
  for id, (grade, place) in fates {
    cooked.move(id, place)
    if grade != :stubborn { expect cooked.cook(id, 175 * degree) }
    if grade == :scorched {
      for _ in 0..20 { _ = cooked.cook(id, 300 * degree) }
    }
  }

  tasting = Tasting(cooked)
  for id, (grade, place) in fates {
    seats = tasting.seats.filter(seat => seat.id == id)
    expect seats.size == (if place == :bowl { 1 } else { 0 })
    expect seats.all(seat => seat.grade == grade and seat.offset.length() < plate_radius - 4)
  }

  expect tasting.score.perfect == fates.count(fate => fate == (:perfect, :bowl))
  expect tasting.score.scorched == fates.count(fate => fate == (:scorched, :bowl))
  expect tasting.score.stubborn == fates.count(fate => fate == (:stubborn, :bowl))
}

test "the largest scoop fits on one plate" {
  grade = each(Grade.all)
  seats = lay_out(List.filled(280, Size(0)), grade)
  expect seats.all(seat => seat.offset.length() < plate_radius - 4)
}

test "no piece on a plate is laid on another" {
  seats = lay_out(List.filled_by(each(2, 30, 280), id => id), :perfect)
  for k, seat in seats {
    expect seats[..k].all(other => (other.offset - seat.offset).length() > 3 * seat.scale)
  }
}

test "a piece flies from where it lay to its seat" {
  var rng = random.new(1)
  var served = Batch(:yellow, 280, edit rng)
  for id in 0..280 { served.move(id, :bowl) }
  var tasting = Tasting(served)
  from = vec2(50, -5)
  (layout, center, scale) =
    each((Layout.row, vec2(51, -35), F32(1)), (Layout.upright, vec2(48, 5), F32(1.1)))
  expect tasting.seats.all(seat => tasting.flight(layout, seat, from, 0.6) == (from, 0.6))
  for _ in 0..3 * 60 { tasting.tick() }
  expect tasting.seats.all(
    seat => (tasting.flight(layout, seat, from, 0.6).0 - center - seat.offset * scale).length()
      < 0.01
  )
}

fn verdict_on(perfect: Int, scorched: Int, stubborn: Int) -> Text {
  bowl = perfect + scorched + stubborn
  tally = Tally { pan: 0, bowl, floor: 100 - bowl }
  reasons = Reasons { cracked: 0, dried_out: stubborn, needed_longer: 0 }
  Score { perfect, scorched, stubborn, reasons, wasted: 100 - perfect, tally, scoop: 100 }.verdict()
}

test "the verdict names the largest fault" {
  expect verdict_on(100, 0, 0) == "Flawless. Not one wasted!"
  expect verdict_on(85, 15, 0) == "Ready for movie night"
  expect verdict_on(84, 10, 2) == "Somebody open a window"
  expect verdict_on(84, 2, 10) == "Mind your teeth"
  expect verdict_on(0, 0, 0) == "The floor ate well"
}

test "what stayed in the pan isn't blamed on the floor" {
  tally = Tally { pan: 7, bowl: 228, floor: 45 }
  reasons = Reasons { cracked: 0, dried_out: 52, needed_longer: 0 }
  score = Score { perfect: 175, scorched: 1, stubborn: 52, reasons, wasted: 105, tally, scoop: 280 }
  expect score.verdict() == "Mind your teeth"

  overfull = Tally { pan: 53, bowl: 182, floor: 45 }
  expect Score { ..score, perfect: 129, tally: overfull }.verdict() == "Get a bigger bowl"
}

// ## Reasons and waste

fn ids_with(batch: Batch, is_cracked: Bool) -> List<Int> {
  List.filled_by(batch.scoop, id => id).filter(id => batch.kernels[id].is_cracked == is_cracked)
}

// A regular scoop with six cracked hulls, all of it cold and in the bowl.
fn with_six_cracked() -> Batch {
  var rng = random.new(1)
  loop {
    var batch = Batch(:yellow, 140, edit rng)
    for id in 0..140 { batch.move(id, :bowl) }
    if ids_with(batch, true).size == 6 { return batch }
  }
}

fn with_sound_ones_popped() -> Batch {
  var batch = with_six_cracked()
  for id in ids_with(batch, false) { expect batch.cook(id, 175 * degree) }
  batch
}

test "cracked kernels aren't wasted, in the bowl or on the floor, so the bowl is flawless" {
  var batch = with_sound_ones_popped()
  spilled = each(0, 1)
  for id in ids_with(batch, true)[..spilled] { batch.move(id, :floor) }
  score = Tasting(batch).score
  expect score.perfect == 134 and score.stubborn == 6 - spilled and score.wasted == 0
  expect score.reasons == Reasons { cracked: 6 - spilled, dried_out: 0, needed_longer: 0 }
  expect score.verdict() == "Flawless. Not one wasted!"
}

test "a perfect piece that isn't in the bowl is wasted" {
  var batch = with_sound_ones_popped()
  batch.move(ids_with(batch, false)[0], each(Place.floor, :pan))
  score = Tasting(batch).score
  expect score.wasted == 1 and score.verdict() == "Ready for movie night"
}

test "a scoop that's served cold needed longer, apart from the cracked ones" {
  score = Tasting(with_six_cracked()).score
  expect score.stubborn == 140 and score.wasted == 134
  expect score.reasons == Reasons { cracked: 6, dried_out: 0, needed_longer: 134 }
}

test "a dry kernel is said to have dried out only if its hull was sound" {
  var batch = with_six_cracked()
  for id in ids_with(batch, true) + ids_with(batch, false)[..10] {
    expect not batch.cook(id, 130 * degree)
    while batch.kernels[id].can_pop() { expect not batch.cook(id, 0) }
  }

  expect Tasting(batch).score.reasons == Reasons { cracked: 6, dried_out: 10, needed_longer: 124 }
}

test "a scorched piece is wasted only if its hull was sound" {
  var batch = with_sound_ones_popped()
  for id in [ids_with(batch, true)[0], ids_with(batch, false)[0]] {
    for _ in 0..20 { _ = batch.cook(id, 300 * degree) }
  }

  score = Tasting(batch).score
  expect score.scorched == 2 and score.wasted == 1 and score.reasons.cracked == 5
}
