import random
import ./batch { Place }
import ./kernel { degree }

test "each piece in the bowl gets one seat, on its own grade's plate" (
  fates: List<(Grade, Place)>,
) {
  var rng = random.new(1)
  var cooked = Batch(:yellow, fates.size, edit rng)
  for id, (grade, place) in fates {
    cooked.move(id, place)
    if grade != :stubborn { expect cooked.cook(id, 175 * degree) }
    if grade == :scorched {
      for _ in 0..20 { _ = cooked.cook(id, 300 * degree) }
    }
  }

  tasting = Tasting(cooked)
  for id, (grade, place) in fates {
    seats = tasting.seats.filter(seat => seat.id == id)
    expect seats.size == (if place == :bowl { 1 } else { 0 })
    expect seats.all(seat => (seat.at - plate_center(grade)).length() < plate_radius - 4)
  }

  expect tasting.score.perfect == fates.count(fate => fate == (:perfect, :bowl))
  expect tasting.score.scorched == fates.count(fate => fate == (:scorched, :bowl))
  expect tasting.score.stubborn == fates.count(fate => fate == (:stubborn, :bowl))
}

test "the largest scoop fits on one plate" {
  grade = each(Grade.all)
  seats = lay_out(List.filled(280, Size(0)), grade)
  expect seats.all(seat => (seat.at - plate_center(grade)).length() < plate_radius - 4)
}

test "no piece on a plate is laid on another" {
  seats = lay_out(List.filled_by(each(2, 30, 280), id => id), :perfect)
  for k, seat in seats {
    expect seats[..k].all(other => (other.at - seat.at).length() > 3 * seat.scale)
  }
}

test "a piece flies from where it lay to its seat" {
  var rng = random.new(1)
  var served = Batch(:yellow, 280, edit rng)
  for id in 0..280 { served.move(id, :bowl) }
  var tasting = Tasting(served)
  from = vec2(50, -5)
  expect tasting.seats.all(seat => tasting.flight(seat, from) == (from, 1))
  for _ in 0..3 * 60 { tasting.tick() }
  expect tasting.seats.all(seat => (tasting.flight(seat, from).0 - seat.at).length() < 0.01)
}

fn verdict_on(perfect: Int, scorched: Int, stubborn: Int) -> Text {
  bowl = perfect + scorched + stubborn
  tally = Tally { pan: 0, bowl, floor: 100 - bowl }
  Score { perfect, scorched, stubborn, tally, scoop: 100 }.verdict()
}

test "the verdict names the largest fault" {
  expect verdict_on(100, 0, 0) == "Flawless. Every last kernel!"
  expect verdict_on(85, 15, 0) == "Ready for movie night"
  expect verdict_on(84, 10, 2) == "Somebody open a window"
  expect verdict_on(84, 2, 10) == "Mind your teeth"
  expect verdict_on(0, 0, 0) == "The floor ate well"
}

test "what stayed in the pan isn't blamed on the floor" {
  tally = Tally { pan: 7, bowl: 228, floor: 45 }
  score = Score { perfect: 175, scorched: 1, stubborn: 52, tally, scoop: 280 }
  expect score.verdict() == "Mind your teeth"

  overfull = Tally { pan: 53, bowl: 182, floor: 45 }
  expect Score { ..score, perfect: 129, tally: overfull }.verdict() == "Get a bigger bowl"
}
