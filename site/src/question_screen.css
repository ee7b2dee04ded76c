.aside-note {
  display: flex;
  align-items: center;
  gap: .6rem;
  max-width: none;
  padding: .9rem 1.1rem;
  border-radius: var(--radius);
  background: var(--muted);
  color: var(--muted-foreground);
}
.aside-note svg { flex: none }

.refresher { gap: .6rem; font-size: .9rem }
.refresher > * { margin: 0 }
.refresher blockquote { max-height: 16rem; padding: 0; overflow-y: auto; white-space: pre-wrap }
