figure { margin-inline: 0; overflow: hidden }
figure :global(.zoomable-frame) { background: none }
.diagram { display: block; width: 100% }

text { fill: var(--on-bed); text-anchor: middle }
circle { fill: var(--plywood); stroke: var(--plywood); stroke-width: 2 }
.mine circle { fill: var(--beam); stroke: var(--beam); filter: drop-shadow(0 0 8px var(--beam)) }
.source circle { fill: var(--bed) }
.initials { fill: var(--bed); font-size: 14px; font-weight: 700 }
.source .initials { fill: var(--on-bed) }
.name { font-size: 14px; font-weight: 600 }
.lesson { fill: var(--on-bed-muted); font-size: 12px }
a { text-decoration: none }
a:hover .lesson { fill: var(--on-bed); text-decoration: underline }
.struck .lesson { text-decoration: line-through }

.arrow { color: var(--on-bed-muted) }
.shaft { fill: none; stroke: currentColor; stroke-width: 2; stroke-dasharray: 5 5 }
.head { fill: currentColor }
.on-turn { color: var(--beam) }
.on-turn .shaft { stroke-width: 2.5; stroke-dasharray: none }

figcaption {
  display: flex;
  flex-wrap: wrap;
  gap: .3rem 1.5rem;
  margin: 0;
  padding: .7rem 1.1rem;
  border-top: 1px solid #ffffff1c;
  background: var(--bed);
  color: var(--on-bed-muted);
  font-size: .8rem;
}
.sample { display: inline-block; width: 1.6rem; margin-right: .5rem; border-top: 2px dashed; vertical-align: middle }
.sample.on-turn { border-top-style: solid }
