.byline { display: grid; flex: 1 1 8rem; line-height: 1.3 }
.words, .note { white-space: pre-wrap }
.words { margin: 0; line-height: 1.6 }
.follow-up { display: grid; gap: .35rem; padding-top: .9rem; border-top: 1px solid var(--border) }
.actions:empty { display: none }
.accepted:not(.unapproved) { border-color: var(--success); box-shadow: 0 0 0 1px var(--success) }
.unapproved { border-style: dashed; border-color: var(--input); box-shadow: none }

.review { --tone: var(--destructive); display: flex; gap: .5rem; font-size: .875rem; color: var(--tone) }
.review.approved { --tone: var(--success) }
.review:has(.note) {
  padding: .65rem .8rem;
  border-radius: var(--radius);
  background: color-mix(in oklab, var(--tone) 7%, var(--card));
}
.review :global(svg) { flex: none; margin-top: .15rem }
.review strong { font-weight: 500 }
.note { color: var(--foreground) }
