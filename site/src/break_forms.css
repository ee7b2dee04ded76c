h2 { font-size: 1rem }
.on-break {
  display: grid;
  grid-template-columns: auto 1fr auto;
  align-items: center;
  gap: .7rem;
  padding: .8rem 1.1rem;
  border-radius: var(--radius);
  background: var(--glow);
}
