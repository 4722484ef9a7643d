// The words that go over the three plates.
import ./tasting { Score }

pub view Results(score: Score) {
  <section class="results" aria-label="The bowl, laid out">
    <hgroup>
      <h2>{score.verdict()}</h2>
      <p>{summary(score)}</p>
    </hgroup>
    <ul>
      <li><b>{score.perfect}</b>" perfect"</li>
      <li><b>{score.scorched}</b>" scorched"</li>
      <li><b>{score.stubborn}</b>" stubborn"</li>
    </ul>
  </section>
}

fn summary(score: Score) -> Text {
  tally = score.tally
  left_behind = if tally.pan > 0 { ", {tally.pan} stayed in the pan" } else { "" }
  "Of {score.scoop} kernels, {tally.bowl} reached the bowl{left_behind} and {tally.floor} fell on the floor."
}
