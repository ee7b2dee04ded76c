.subjects {
  display: grid;
  grid-template-columns: repeat(auto-fill, minmax(min(20rem, 100%), 1fr));
  gap: 1.25rem;
  padding: 0;
  list-style: none;
}
.subject { position: relative; display: grid; grid-template: auto 1fr / minmax(0, 1fr); margin: 0; padding: 0; overflow: hidden }
.subject:hover { border-color: var(--primary) }
.about { display: grid; grid-template-rows: auto 1fr auto; gap: .3rem; padding: 1rem 1.15rem }
.about > * { margin-block: 0 }
.tally { margin-top: .4rem; font-weight: 500 }

.chain { display: flex; align-items: center; justify-content: center; height: 7.5rem; padding-inline: .4rem; border-radius: 0 }
.chain p { color: var(--on-bed-muted); font-size: .875rem }
.step { position: relative; display: grid; justify-items: center; gap: .35rem; width: 25% }
.step small { max-width: 94%; overflow: hidden; font-size: .72rem; text-overflow: ellipsis; white-space: nowrap }
.token {
  display: grid;
  place-items: center;
  width: 2.5rem;
  height: 2.5rem;
  border-radius: 50%;
  background: var(--plywood);
  color: var(--bed);
  font-size: .85rem;
  font-weight: 700;
}
.mine .token { background: var(--beam) }

/* This is the arrow from the member before. */
.step + .step::before {
  content: "";
  position: absolute;
  top: calc(1.25rem - 5px);
  right: calc(50% + 1.5rem);
  width: calc(100% - 3rem);
  height: 10px;
  background: var(--beam);
  clip-path: polygon(0 40%, calc(100% - 8px) 40%, calc(100% - 8px) 0, 100% 50%, calc(100% - 8px) 100%, calc(100% - 8px) 60%, 0 60%);
}
