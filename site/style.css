@import "stet/look";
@palette { color: #f2b233; gray: warm }

:root {
  --font-heading: "Iowan Old Style", Palatino, Georgia, serif;
  --butter: #ffd777;
}

main { display: grid; grid-template: auto minmax(10rem, 1fr) auto / minmax(0, 1fr); height: 100dvh; }
main > header, main > footer {
  display: flex;
  flex-wrap: wrap;
  align-items: center;
  row-gap: var(--bar-spacing, 0.5rem);
  padding-block: var(--bar-spacing, 0.5rem);
}

/* The shapes of window at the end of this file set these variables. A desktop gets the fallbacks. */
main > header {
  justify-content: space-between;
  column-gap: var(--header-gap, 1.75rem);
  padding-inline: var(--header-edge, 1.25rem);
}

main > footer {
  justify-content: center;
  column-gap: var(--cramped-footer-gap, var(--footer-gap, 1.75rem));
  padding-inline: var(--footer-edge, 1.25rem);
}

h1 { margin: 0; font-size: 1.5rem; color: var(--butter); }

/* Its height is fixed, so that a longer line doesn't resize the picture. */
.advice { flex: 1; display: grid; place-content: center; height: 2.3em; margin: 0; line-height: 1.15; text-align: center; }

main > footer label { display: flex; margin-inline: 0.25rem; align-items: center; gap: 0.5rem; white-space: nowrap; }
main > footer input { width: clamp(5rem, 9vw, 9rem); }

.finish[aria-pressed="true"] { color: var(--butter); box-shadow: inset 0 0 0 2px var(--butter); }

.counts { display: flex; gap: 0.75rem; margin: 0; line-height: 1.15; text-align: center; }
.counts div { position: relative; display: flex; flex-direction: column-reverse; min-width: 2.5rem; }
.counts dt { font-size: 0.7rem; color: var(--muted-foreground); }
.counts dd { margin: 0; font-size: 1.15rem; font-weight: 600; font-variant-numeric: tabular-nums; }
.counts div::before { position: absolute; top: 0.1rem; left: -0.7rem; color: var(--muted-foreground); }
.counts .plus::before { content: "+"; }
.counts .equals::before { content: "="; }
.counts .gauge { min-width: 3.75rem; color: var(--butter); }

.picture { position: relative; container-type: size; overflow: hidden; background: #16343c; }
.picture > [role="alert"] { position: absolute; inset: 45% 1rem auto; text-align: center; }
canvas { position: absolute; inset: 0; width: 100%; height: 100%; touch-action: none; }
canvas.can-grab { cursor: grab; }
canvas.can-choose { cursor: pointer; }
canvas.grabbing { cursor: grabbing; }

/* However long a dialog is, its Close button stays in view. */
dialog:has(> footer) { padding-bottom: 0; }
dialog > footer { position: sticky; bottom: 0; margin: 0; padding-block: 0.75rem 1rem; background: inherit; }

dialog.help { width: 46rem; }
.help .shortcuts { display: block; columns: 17rem; column-gap: 2rem; }
.best-bowls td small { display: block; }

/*
  The shapes of window. A window has at most one of the three widths, and may be cramped, short or
  sideways as well. No two shapes that it can have at once disagree, so their order doesn't
  matter. For example:

    1280 by 800   none, so it gets just the rules above
    768 by 1024   tablet
    390 by 800    phone
    390 by 664    phone, short
    320 by 568    phone, cramped, short
    667 by 360    phone, cramped, short, sideways
    844 by 390    tablet, cramped, short, sideways
*/

/* Large tablet width. A touch screen's words are larger, so the advice needs a row to itself. */
@media (58rem < width <= 64rem) and (pointer: coarse) {
  .advice { flex-basis: 100%; order: 1; }
}

/* Tablet width. The advice has a row to itself, and the controls are closer. */
@media (44rem < width <= 58rem) {
  main { --footer-gap: 0.75rem; --footer-edge: 0.5rem; }
  .advice { flex-basis: 100%; order: 1; }
}

/* Phone width. The header wraps too, so it's centered, and Best bowls is squeezed to fit. */
@media (width <= 44rem) {
  main { --header-gap: 1rem; --header-edge: 0.5rem; --footer-gap: 1rem; --footer-edge: 0.5rem; }
  main > header { justify-content: center; }
  .advice { flex-basis: 100%; order: 1; }
  .pan-buttons button { padding-inline: var(--cramped-button-edge, 0.5rem); }
  .best-bowls :is(th, td):not(:first-child) { padding-inline: 0.15rem; }
  .best-bowls td { font-size: 0.8rem; }
}

/* Cramped: very narrow or very low. The words are smaller and closer, so that no row has to wrap. */
@media (width <= 24rem), (height <= 34rem) {
  main { --cramped-footer-gap: 0.5rem; --cramped-button-edge: 0.4rem; }
  main > header, main > footer, main > footer :is(button, label) { font-size: 0.8125rem; }
  main > footer small { font-size: 0.75rem; }
  main > footer .row { --gap: 0.25rem; }
  main > footer button:not(.icon) { padding-inline: var(--cramped-button-edge); }
  .counts div { min-width: 2.25rem; }
  .counts .gauge { min-width: 3.25rem; }
  .counts dd { font-size: 1rem; }
}

/* Short. The words at the plates need height, so even a touch screen's buttons give way. */
@media (width <= 44rem) and (height <= 44rem), (height <= 34rem) {
  main { --bar-spacing: 0.25rem; }
  main > footer button { height: 2rem; min-height: 0; }
  main > footer button.icon { width: 2rem; min-width: 0; }
  main > footer .segmented { height: 2rem; }
  main > footer .segmented button { height: auto; }
  h1 { font-size: 1.25rem; }
}

/* Sideways: a phone that's on its side. The advice takes just one line, and the controls two. */
@media (41rem <= width <= 58rem) and (height <= 34rem) {
  .advice { height: 1.15em; }
  main > footer button:not(.icon) svg { display: none; }
}
