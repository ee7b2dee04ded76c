.turn { gap: .6rem; padding: 1.4rem 1.5rem }
.turn h2 { margin: 0; font-size: 1.45rem }
.deadline { display: grid; flex: 1 1 11rem; max-width: none; line-height: 1.3 }
.deadline small { color: var(--on-bed-muted) }

/* The time that's left is drawn as a cut, with the laser's spot at its end. */
.beam { margin-block: .5rem; height: 2px; background: #ffffff2b }
.beam div { position: relative; height: 100%; background: var(--beam); box-shadow: 0 0 8px var(--beam) }
.beam div::after {
  content: "";
  position: absolute;
  inset: -3px -4px auto auto;
  width: 8px;
  height: 8px;
  border-radius: 50%;
  background: #fff;
  box-shadow: 0 0 10px 4px var(--beam);
}
