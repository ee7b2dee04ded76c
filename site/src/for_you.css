.for-you { gap: .75rem }
.for-you:empty { display: none }
.replied { --tone: var(--success) }
.sent-back { --tone: var(--warning) }
.notice {
  display: grid;
  grid-template-columns: auto 1fr auto;
  align-items: center;
  gap: .7rem;
  padding: .8rem 1.1rem;
  border-radius: var(--radius);
  background: color-mix(in oklab, var(--tone) 10%, var(--card));
  color: inherit;
  text-decoration: none;
}
.notice:hover strong { text-decoration: underline }
