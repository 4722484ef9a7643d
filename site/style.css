@import "stet/look";
@palette { color: #f2b233; gray: warm }

:root {
  --font-heading: "Iowan Old Style", Palatino, Georgia, serif;
  --butter: #ffd777;
}

main { display: grid; grid-template: auto minmax(10rem, 1fr) auto / minmax(0, 1fr); height: 100dvh; }
main > header, main > footer {
  display: flex;
  flex-wrap: wrap;
  align-items: center;
  justify-content: center;
  gap: 0.5rem 1.75rem;
  padding: 0.5rem 1.25rem;
}

main > header { justify-content: space-between; }
h1 { margin: 0; font-size: 1.5rem; color: var(--butter); }

/* Its height is fixed, so that a longer line doesn't resize the picture. */
.advice { flex: 1; display: grid; place-content: center; height: 2.3em; margin: 0; line-height: 1.15; text-align: center; }

main > footer label { display: flex; margin-inline: 0.25rem; align-items: center; gap: 0.5rem; white-space: nowrap; }
main > footer input { width: clamp(5rem, 9vw, 9rem); }

.finish[aria-pressed="true"] { color: var(--butter); box-shadow: inset 0 0 0 2px var(--butter); }

.counts { display: flex; gap: 0.75rem; margin: 0; line-height: 1.15; text-align: center; }
.counts div { position: relative; display: flex; flex-direction: column-reverse; min-width: 2.5rem; }
.counts dt { font-size: 0.7rem; color: var(--muted-foreground); }
.counts dd { margin: 0; font-size: 1.15rem; font-weight: 600; font-variant-numeric: tabular-nums; }
.counts div::before { position: absolute; top: 0.1rem; left: -0.7rem; color: var(--muted-foreground); }
.counts .plus::before { content: "+"; }
.counts .equals::before { content: "="; }
.counts .gauge { min-width: 3.75rem; color: var(--butter); }

.picture { position: relative; container-type: size; overflow: hidden; background: #16343c; }
.picture > [role="alert"] { position: absolute; inset: 45% 1rem auto; text-align: center; }
canvas { position: absolute; inset: 0; width: 100%; height: 100%; touch-action: none; }
canvas.can-grab { cursor: grab; }
canvas.can-choose { cursor: pointer; }
canvas.grabbing { cursor: grabbing; }

/* However long a dialog is, its Close button stays in view. */
dialog:has(> footer) { padding-bottom: 0; }
dialog > footer { position: sticky; bottom: 0; margin: 0; padding-block: 0.75rem 1rem; background: inherit; }

dialog.help { width: 46rem; }
.help .shortcuts { display: block; columns: 17rem; column-gap: 2rem; }
.best-bowls td small { display: block; }

@media (max-width: 58rem) {
  main > footer { column-gap: 0.75rem; padding-inline: 0.5rem; }
}

/* The advice has a row to itself unless it fits in two lines. A touch screen has larger words. */
@media (max-width: 58rem), (max-width: 64rem) and (pointer: coarse) {
  .advice { flex-basis: 100%; order: 1; }
}

@media (max-width: 44rem) {
  main > header, main > footer { justify-content: center; column-gap: 1rem; padding-inline: 0.5rem; }
  .best-bowls :is(th, td):not(:first-child) { padding-inline: 0.15rem; }
  .best-bowls td { font-size: 0.8rem; }
  .pan-buttons button { padding-inline: 0.5rem; }
}

/* In a narrow window or a low one, the words are smaller and closer, so that no row has to wrap. */
@media (max-width: 24rem), (max-height: 34rem) {
  main > header, main > footer, main > footer :is(button, label) { font-size: 0.8125rem; }
  main > footer { column-gap: 0.5rem; }
  main > footer small { font-size: 0.75rem; }
  main > footer .row { --gap: 0.25rem; }
  main > footer button:not(.icon) { padding-inline: 0.4rem; }
  .counts div { min-width: 2.25rem; }
  .counts .gauge { min-width: 3.25rem; }
  .counts dd { font-size: 1rem; }
}

/* The picture needs height for the words at the plates, so even a touch screen's buttons give way. */
@media (max-width: 44rem) and (max-height: 44rem), (max-height: 34rem) {
  main > header, main > footer { row-gap: 0.25rem; padding-block: 0.25rem; }
  main > footer button { height: 2rem; min-height: 0; }
  main > footer button.icon { width: 2rem; min-width: 0; }
  main > footer .segmented { height: 2rem; }
  main > footer .segmented button { height: auto; }
  h1 { font-size: 1.25rem; }
}

/* On a phone that's on its side, the advice needs just one line, and the controls two. */
@media (max-height: 34rem) and (min-width: 41rem) and (max-width: 58rem) {
  .advice { height: 1.15em; }
  main > footer button:not(.icon) svg { display: none; }
}
