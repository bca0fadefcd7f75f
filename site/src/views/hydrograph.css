.hydrograph { display: grid; flex: 1; padding: 1.75rem 0.25rem 2.75rem 2.5rem }
svg { display: block; width: 100%; height: 100%; min-height: 12rem; overflow: visible }
.block { fill: var(--water); opacity: 0.8; shape-rendering: crispEdges }
.period { fill: var(--water); stroke: var(--card); transform: translateY(5px) }
.band text { fill: #0a1b26; font-size: 11px; font-weight: 700 }
.trace { fill: var(--foreground); stroke: var(--foreground); stroke-width: 1.5 }
.depth-only { fill: var(--card) }
.upcoming { stroke: var(--input); stroke-dasharray: 3 5 }

@media (max-width: 40rem) {
  .tight { display: none }
}

/* On a small phone, three times with their dates would run together. */
@media (max-width: 23rem) {
  .time-labels text:nth-child(2) { display: none }
}
