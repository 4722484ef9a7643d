// The end of a batch: the bowl is laid out on three plates, one for each grade.
import math { pi }
import shading { Vec2, direction, mix, sin, smoothstep, sqrt, vec2 }
import ./batch { Batch, Tally, count_for_reason, count_in_bowl, grades_add_up, reasons_add_up }
import ./kernel { Grade }
import ./layout { Layout, plate_for, plate_radius }
import ./physics/physics { tick_seconds }

// Pieces are set out like a sunflower's seeds, each a golden angle on from the last.
const golden_angle = 2.39996
const spacing = 1.95

// Which plate a piece is going to and where from its center, how large it's shown there, and how
// long it waits before it flies.
pub data Seat { id: Size, grade: Grade, offset: Vec2, scale: F32, delay: F32 }

// How many of the stubborn kernels have each reason.
pub data Reasons { cracked: Int, dried_out: Int, needed_longer: Int }

pub data Score {
  perfect: Int,
  scorched: Int,
  stubborn: Int,
  reasons: Reasons,
  wasted: Size,
  tally: Tally,
  scoop: Int,
}

pub type Tasting {
  pub readonly seats: List<Seat>,
  pub readonly score: Score,
  pub readonly age: F32 = 0,
}
  // The three figures add up to the bowl, the three places to the scoop, and the three reasons to
  // the stubborn figure.
  claim @score.perfect + @score.scorched + @score.stubborn == @score.tally.bowl
  claim @score.tally.pan + @score.tally.bowl + @score.tally.floor == @score.scoop
  claim @score.reasons.cracked + @score.reasons.dried_out + @score.reasons.needed_longer
    == @score.stubborn
  claim @seats.size == @score.tally.bowl

// Whether a tasting is true to a batch: each figure is the batch's own, and just the pieces in the
// bowl have seats.
pub spec fn is_tasting_of(batch: Batch, score: Score, seats: [Seat]) -> Bool {
  score.scoop == batch.scoop
    and score.tally == batch.tally()
    and score.perfect == count_in_bowl(batch, :perfect, batch.scoop)
    and score.scorched == count_in_bowl(batch, :scorched, batch.scoop)
    and score.stubborn == count_in_bowl(batch, :stubborn, batch.scoop)
    and score.reasons.cracked == count_for_reason(batch, :cracked, batch.scoop)
    and score.reasons.dried_out == count_for_reason(batch, :dried_out, batch.scoop)
    and score.reasons.needed_longer == count_for_reason(batch, :needed_longer, batch.scoop)
    and score.wasted == batch.wasted()
    and every id in 0..batch.scoop {
      seats.any(seat => seat.id == id) == (batch.places[id] == :bowl)
    }
}

pub fn Tasting.new(batch: Batch) -> Tasting {
  claim is_tasting_of(batch, result.score, result.seats)

  proof grades_add_up(batch, batch.scoop)
  proof reasons_add_up(batch, batch.scoop)
  score = Score {
    perfect: batch.served(:perfect).size,
    scorched: batch.served(:scorched).size,
    stubborn: batch.served(:stubborn).size,
    reasons: Reasons {
      cracked: batch.stubborn_for(:cracked),
      dried_out: batch.stubborn_for(:dried_out),
      needed_longer: batch.stubborn_for(:needed_longer),
    },
    wasted: batch.wasted(),
    tally: batch.tally(),
    scoop: batch.scoop,
  }

  Tasting { seats: Grade.all.flat_map(grade => lay_out(batch.served(grade), grade)), score }
}

// A few pieces are shown large, and a great many are shrunk until they fit.
fn lay_out(ids: [Size], grade: Grade) -> List<Seat> {
  claim result.map(seat => seat.id) == ids

  size: F32 = if grade == :stubborn { 0.55 } else { 1 }
  count = F32(max(ids.size, 1))
  scale = min((plate_radius - 4.5) / (spacing * sqrt(count)), 1.7) / size
  List.filled_by(ids.size, k => {
    offset = direction(F32(k) * golden_angle) * (spacing * size * scale * sqrt(F32(k) + 0.4))
    Seat { id: ids[k], grade, offset, scale, delay: 0.3 + 1.5 * F32(k) / count }
  })
}

pub fn Tasting.tick(edit self) { @age += tick_seconds }

// How far the tablecloth has been drawn over the kitchen, from 0 to 1.
pub fn Tasting.cloth(self) -> F32 { smoothstep(0, 0.9, @age) }

// Where a piece that started at `from` has got to, and its scale there.
pub fn Tasting.flight(
  self,
  layout: Layout,
  seat: Seat,
  from: Vec2,
  from_scale: F32,
) -> (Vec2, F32) {
  along = smoothstep(seat.delay, seat.delay + 0.9, @age)
  plate = plate_for(layout, seat.grade)
  to = plate.center + seat.offset * plate.scale
  (
    from.mix(to, along) - vec2(0, sin(along * F32(pi)) * 22),
    mix(from_scale, seat.scale * plate.scale, along),
  )
}

// Praises a good batch, or else names the largest thing that went wrong with it.
pub fn Score.verdict(self) -> Str {
  spec worst = max(max(@scorched, @stubborn), max(@tally.floor, @tally.pan))
  claim (result == "Flawless. Not one wasted!") == (@wasted == 0)
  claim if result == "The floor ate well" { @tally.floor == worst }
  claim if result == "Somebody open a window" { @scorched == worst }
  claim if result == "Mind your teeth" { @stubborn == worst }
  claim if result == "Get a bigger bowl" { @tally.pan == worst }

  if @wasted == 0 { return "Flawless. Not one wasted!" }
  if @perfect * 100 >= @scoop * 85 { return "Ready for movie night" }

  spoiled = max(@scorched, @stubborn)
  if @tally.pan > max(@tally.floor, spoiled) { return "Get a bigger bowl" }
  if @tally.floor >= spoiled { return "The floor ate well" }
  if @scorched >= @stubborn { "Somebody open a window" } else { "Mind your teeth" }
}
