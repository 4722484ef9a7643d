/* This box covers just the part of the picture that stage.stet's camera keeps in view. */
.results {
  position: absolute;
  top: 70%;
  left: 50%;
  translate: -50% -70%;
  width: min(100cqw, 100cqh * 160 / 84);
  aspect-ratio: 160 / 84;
  container-type: size;
  text-align: center;
  color: #fff3da;
  pointer-events: none;
  animation: appear 0.6s 0.7s both;
}

@keyframes appear { from { opacity: 0; } }

hgroup { position: absolute; inset: auto 0 79%; }
h2 { margin: 0; font: 600 max(1.4rem, 3.5cqw) / 1.15 var(--font-heading); color: var(--butter); }
p { margin: 0; font-size: max(0.8rem, 1.3cqw); line-height: 1.25; color: inherit; }
.outcome { font-size: max(0.85rem, 1.7cqw); font-weight: 600; }
.outcome span { display: inline-block; }
.new-best { color: var(--butter); }
.reasons { position: absolute; inset: calc(81% + max(1.8rem, 4.2cqw)) 2.2% auto 66%; }

ul {
  position: absolute;
  inset: 81% 2.2% auto;
  display: grid;
  grid-template-columns: repeat(3, 1fr);
  margin: 0;
  padding: 0;
  list-style: none;
  font: max(0.9rem, 2.1cqw) var(--font-heading);
}

li { margin: 0; }
b { font-size: 1.6em; }
