@import "stet/look";

@palette { color: #c2410c; gray: warm }

:root {
  --font-size: 15px;
  --glow: color-mix(in oklab, var(--primary) 8%, var(--card));

  /* The cutter's bed, its beam and a sheet of plywood, which are the same in light and dark. */
  --bed: #221c19;
  --bed-grid: radial-gradient(#ffffff1c 1px, transparent 1.4px) 0 0 / 18px 18px;
  --on-bed: #faf3ea;
  --on-bed-muted: #c4b5a8;
  --beam: #ff7a3d;
  --plywood: #ecd2a4;
}

main { overflow-wrap: anywhere }
textarea { min-height: 7rem }
main.flow > .with-aside { margin-top: 1.5rem }
.list > li { align-items: center }
.own-name { max-width: 10rem; overflow: hidden; text-overflow: ellipsis }
.count {
  min-width: 1.2rem;
  padding-inline: .3rem;
  border-radius: 1rem;
  background: var(--primary);
  color: var(--primary-foreground);
  font-size: .72rem;
  font-weight: 700;
  line-height: 1.2rem;
  text-align: center;
}
@media (max-width: 48rem) {
  nav a:has(.count) { position: relative }
  nav .count { position: absolute; top: 2px; left: calc(50% + .5rem) }
}
.stage { max-width: 100%; white-space: normal }
.stage.open { background: light-dark(#e0edfb, #16293d); color: light-dark(#17548f, #9cc7f5) }
time { white-space: nowrap }

.with-aside { display: grid; grid-template-columns: minmax(0, 1fr) 19rem; gap: 1.5rem; align-items: start }
.with-aside aside h2 { font-size: 1rem }
.with-aside aside hgroup p { font-size: .85rem }
@media (max-width: 56rem) {
  .with-aside { grid-template-columns: minmax(0, 1fr) }
}

.bed { border-radius: calc(var(--radius) * 1.5); background: var(--bed-grid), var(--bed); color: var(--on-bed) }
.eyebrow {
  color: var(--primary-text);
  font-size: .78rem;
  font-weight: 700;
  letter-spacing: .08em;
  text-decoration: none;
  text-transform: uppercase;
}
.bed .eyebrow { color: var(--beam) }

/* A link that takes clicks anywhere in its row or card. */
.cover { color: inherit; text-decoration: none }
.cover::after { content: ""; position: absolute; inset: 0 }

.steps { display: grid; gap: .8rem; padding: 0; list-style: none; counter-reset: step }
.steps li { display: grid; grid-template-columns: 1.5rem 1fr; gap: .7rem; margin: 0 }
.steps li::before {
  counter-increment: step;
  content: counter(step);
  display: grid;
  place-items: center;
  height: 1.5rem;
  border-radius: 50%;
  background: var(--plywood);
  color: var(--bed);
  font-size: .8rem;
  font-weight: 700;
}

.sign-in { width: 100%; max-width: 24rem; margin-inline: auto }
.signed-out { visibility: hidden }
.sign-in-again { width: 26rem; border: 0; background: none; box-shadow: none }
.sign-in-again[open] { display: grid; gap: 1rem }
.sign-in-again > .row { order: -1 }
.sign-in-again::backdrop { background: var(--background) }
fieldset[name=code] { display: contents }
