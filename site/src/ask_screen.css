.choices { display: grid; grid-template-columns: repeat(auto-fill, minmax(15rem, 1fr)); gap: .5rem; width: 100% }
.choice {
  align-items: start;
  padding: .75rem;
  border: 1px solid var(--border);
  border-radius: var(--radius);
  cursor: pointer;
}
.choice:hover { background: var(--muted) }
.choice:has(:checked) { border-color: var(--primary); background: var(--glow) }
.choice span { display: grid; gap: .15rem }
.offer { color: var(--primary-text); font-weight: 500 }
