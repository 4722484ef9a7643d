// The words that go over the three plates.
import ./tasting { Reasons, Score }

pub view Results(score: Score, tenths: Size) {
  <section class="results" aria-label="The bowl, laid out">
    <hgroup>
      <h2>{score.verdict()}</h2>
      <p class="summary">{summary(score)}</p>
      <p class="outcome">"{score.wasted} wasted in {seconds(tenths)} seconds."</p>
    </hgroup>
    <ul>
      <li><b>{score.perfect}</b>" perfect"</li>
      <li><b>{score.scorched}</b>" scorched"</li>
      <li><b>{score.stubborn}</b>" stubborn"</li>
    </ul>
    <p class="reasons">{reasons_for(score.reasons)}</p>
  </section>
}

fn summary(score: Score) -> Text {
  tally = score.tally
  left_behind = if tally.pan > 0 { ", {tally.pan} stayed in the pan" } else { "" }
  "Of {score.scoop} kernels, {tally.bowl} reached the bowl{left_behind} and {tally.floor} fell on the floor."
}

fn reasons_for(reasons: Reasons) -> Text {
  counts = [
    (reasons.cracked, "cracked"),
    (reasons.dried_out, "dried out"),
    (reasons.needed_longer, "needed longer"),
  ]
  counts.filter(((count, _)) => count > 0).map(((count, words)) => "{count} {words}").join(", ")
}

fn seconds(tenths: Size) -> Text { "{tenths / 10}.{tenths % 10}" }
