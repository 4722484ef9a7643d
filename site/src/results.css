/* This box covers just the part of the picture that stage.stet's camera keeps in view. */
.results {
  position: absolute;
  top: 70%;
  left: 50%;
  translate: -50% -70%;
  width: min(100cqw, 100cqh * 160 / 84);
  aspect-ratio: 160 / 84;
  container-type: size;
  text-align: center;
  color: #fff3da;
  pointer-events: none;
  animation: appear 0.6s 0.7s both;
}

@keyframes appear { from { opacity: 0; } }

hgroup { position: absolute; inset: auto calc(50% - 49vw) 79%; }
h2 { margin: 0; font: 600 max(1.4rem, 3.5cqw) / 1.15 var(--font-heading); color: var(--butter); }
p { margin: 0; font-size: max(0.8rem, 1.3cqw); line-height: 1.25; color: inherit; }
.outcome { font-size: max(0.85rem, 1.7cqw); font-weight: 600; }
.outcome span { display: inline-block; }
.new-best { color: var(--butter); }

/* It's centered under the stubborn plate, and runs on to the left if it's longer. */
.reasons { position: absolute; top: calc(81% + max(1.8rem, 4.2cqw)); right: 2.2%; min-width: 31.8%; white-space: nowrap; }

ul {
  position: absolute;
  inset: 81% 2.2% auto;
  display: grid;
  grid-template-columns: repeat(3, 1fr);
  margin: 0;
  padding: 0;
  list-style: none;
  font: max(0.9rem, 2.1cqw) var(--font-heading);
}

li { margin: 0; white-space: nowrap; }
b { font-size: 1.6em; }

/* Small plates leave less room above and below them. */
@container (max-height: 20rem) {
  h2 { font-size: 1.1rem; }
  p, ul { line-height: 1.15; }
  ul, .outcome { font-size: 0.8rem; }
  .reasons { top: calc(81% + 1.5rem); }

  /* In a low window there's no spare cloth, so the words have just a fifth of this box each way. */
  @media (max-height: 34rem) {
    h2 { font-size: min(1.1rem, 7.4cqh); }
    p, ul, .outcome { font-size: min(0.8rem, 5.3cqh); }
    .reasons { top: calc(81% + min(1.5rem, 10cqh)); }
  }
}

/* This is the upright layout of layout.stet, where a unit of the cloth is 100cqw / 160. */
.upright { top: 50%; translate: -50% -50%; width: min(100cqw, 100cqh * 160 / 192); aspect-ratio: 160 / 192; }
.upright hgroup { bottom: 78%; }
.upright h2 { font-size: 6cqw; }
.upright p { font-size: clamp(0.68rem, 3.3cqw, 1.1rem); line-height: 1.15; }
.upright .outcome { font-size: clamp(0.68rem, 3.6cqw, 1.3rem); }
.upright ul { inset: 0; display: block; font-size: max(0.68rem, 3.8cqw); line-height: 1.15; }
.upright li { position: absolute; left: 62%; width: 36%; }
.upright li:nth-child(1) { top: 79%; left: 2.5%; width: 57.5%; font-size: 5cqw; }
.upright li:nth-child(2) { top: 50.3%; }
.upright li:nth-child(3) { top: 84.7%; }
.upright .reasons { top: 92%; min-width: 35.6%; }
