.welcome {
  display: grid;
  grid-template-columns: 3fr 2fr;
  align-content: center;
  align-items: center;
  gap: 1.25rem 2.5rem;
  max-width: 66rem;
  min-height: 100dvh;
  margin-inline: auto;
  padding: 1.25rem;
}
.pitch { display: grid; gap: 1rem; padding: clamp(1.4rem, 5vw, 3.5rem) }
h1 { margin: 0; font-size: clamp(1.9rem, 5vw, 3rem) }
.lead { margin-bottom: .6rem; color: var(--on-bed-muted); font-size: 1.2rem }

@media (max-width: 50rem) {
  .welcome { grid-template-columns: minmax(0, 1fr) }
  .pitch :global(ol) { display: none }
}
