// The words that go over the three plates.
import ./book { Mark, Standing }
import ./layout { Layout }
import ./tasting { Reasons, Score }

pub view Results(score: Score, tenths: Size, standing: Standing, layout: Layout) {
  <section class="results" class.upright={layout == :upright} aria-label="The bowl, laid out">
    <hgroup>
      <h2>{score.verdict()}</h2>
      <p class="summary">{summary(score)}</p>
      <p class="outcome">
        <span class="figures">"{figures(Mark { wasted: score.wasted, tenths })}."</span>" "
        <span class="standing" class.new-best={standing == :new_best}>{remark(standing)}</span>
      </p>
    </hgroup>
    <ul>
      <li><b>{score.perfect}</b>" perfect"</li>
      <li><b>{score.scorched}</b>" scorched"</li>
      <li><b>{score.stubborn}</b>" stubborn"</li>
    </ul>
    <p class="reasons">{reasons_for(score.reasons)}</p>
  </section>
}

fn summary(score: Score) -> Text {
  tally = score.tally
  left_behind = if tally.pan > 0 { ", {tally.pan} stayed in the pan" } else { "" }
  "Of {score.scoop} kernels, {tally.bowl} reached the bowl{left_behind} and {tally.floor} fell on the floor."
}

fn reasons_for(reasons: Reasons) -> Text {
  counts = [
    (reasons.cracked, "cracked"),
    (reasons.dried_out, "dried out"),
    (reasons.needed_longer, "needed longer"),
  ]
  counts.filter(((count, _)) => count > 0).map(((count, words)) => "{count} {words}").join(", ")
}

pub fn seconds(tenths: Size) -> Text { "{tenths / 10}.{tenths % 10}" }

fn figures(mark: Mark) -> Text { "{mark.wasted} wasted in {seconds(mark.tenths)} seconds" }

fn remark(standing: Standing) -> Text {
  match standing {
    :new_best => "New best!"
    :to_beat(best) => "Best to beat: {figures(best)}."
    :cooks_batch => "This was the cook's batch."
  }
}
