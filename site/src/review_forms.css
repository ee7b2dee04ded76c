.check-form { --gap: .6rem; padding-top: 1rem; border-top: 1px solid var(--border) }
.check-form textarea { min-height: 3.6rem }
