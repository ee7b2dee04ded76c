.filters { display: grid; grid-template-columns: 1fr minmax(0, 13rem); gap: .5rem }
.filters > * { width: 100%; min-width: 0 }
.shelf { padding: 0; margin: 0 }

.questions { padding: 0; list-style: none; overflow: hidden }
.questions li {
  position: relative;
  display: grid;
  grid-template-columns: auto minmax(0, 1fr) fit-content(40%);
  gap: .4rem .9rem;
  align-items: center;
  padding: .9rem 1.1rem;
}
.questions li + li { border-top: 1px solid var(--border) }
.questions li:hover { background: var(--muted) }
.summary { display: grid; gap: .15rem }
.summary a { font-weight: 600 }
.standing { display: grid; justify-items: end; gap: .25rem; min-width: 0 }
.next-up a { color: inherit; font-weight: 500; text-decoration: none }
.next-up a:hover { text-decoration: underline }

@media (max-width: 40rem) {
  .filters { grid-template-columns: 1fr 1fr }
  .questions li { grid-template-columns: auto minmax(0, 1fr); align-items: start }
  .standing { grid-column: 2; display: flex; flex-wrap: wrap; align-items: center; gap: .25rem .5rem }
}
