.queue { gap: 2.5rem }
.queue > .stack { gap: .75rem }
h2 a { color: inherit; text-decoration: none }
h2 a:hover { text-decoration: underline }
