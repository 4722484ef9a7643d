import ./cooking { cook_steadily }
import ./tasting { Score }

fn ten_batches(kind: Kind, flame: Int) -> List<Score> {
  List.filled_by(10, seed => {
    world = cook_steadily(kind, flame, seed, _ => true)
    :tasting(tasting) = world.phase else panic("It should have been served.")
    tasting.score
  })
}

test "cooked steadily, yellow is good at flame 60" {
  set_time_limit(5m)
  expect ten_batches(:yellow, 60).sum(score => score.perfect) >= 10 * 130
}

test "cooked steadily, red is good at flame 85, and dries out at flame 60" {
  set_time_limit(10m)
  expect ten_batches(:red, 85).sum(score => score.perfect) >= 10 * 119
  low = ten_batches(:red, 60)
  expect low.sum(score => score.perfect) <= 10 * 100
  expect low.all(score => 2 * score.reasons.dried_out > score.stubborn)
}

test "cooked steadily, purple is good at flame 40, and scorches at flame 85" {
  set_time_limit(10m)
  expect ten_batches(:purple, 40).sum(score => score.perfect) >= 10 * 119
  high = ten_batches(:purple, 85)
  expect high.sum(score => score.perfect) <= 10 * 112
  expect high.sum(score => score.scorched) > high.sum(score => score.stubborn)
}
