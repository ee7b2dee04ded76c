.timeline { padding: 0; list-style: none }
li { position: relative; display: grid; margin: 0; padding: 0 0 1.1rem 1.6rem }
li:last-child { padding-bottom: 0 }
strong { font-weight: 500 }

/* Each step has a dot, and a line down to the next. */
li::before {
  content: "";
  position: absolute;
  inset: .35rem auto auto 0;
  box-sizing: border-box;
  width: 12px;
  height: 12px;
  border: 2px solid var(--input);
  border-radius: 50%;
}
li:not(:last-child)::after {
  content: "";
  position: absolute;
  inset: 1.4rem auto -.1rem 5px;
  border-left: 2px dashed var(--border);
}
li.done::before, li.current::before { border-color: var(--primary); background: var(--primary) }
li.done:not(:last-child)::after { border-left: 2px solid var(--primary) }
li.current::before { box-shadow: 0 0 0 4px color-mix(in oklab, var(--primary) 25%, transparent) }
.current strong { color: var(--primary-text); font-weight: 700 }
.ahead strong { color: var(--muted-foreground) }
