@import "stet/look";

@palette { color: #0b6e8a; gray: cool }

:root {
  --radius: 12px;
  --font-size: 16px;
  --storm: #10293a;
  --on-storm: #eef7fb;
  --on-storm-muted: #a9c4d3;
  --signal: #ffc53d;
  --ground: light-dark(#edf2f5, #0c1318);
  --water: #2a9fc4;
}

/* A bottle has the same color in the crate, the chart, the tables and the jug. */
.tone-1 { --water: #3db3d8 }
.tone-2 { --water: #7b9bf0 }
.tone-3 { --water: #45c2a4 }
.tone-4 { --water: #b592e6 }
.tone-0 { --water: #d8b25c }

html, body { background: var(--ground) }

/* Controls are large enough for a wet glove. */
button:not(.small, .link, .plain, th *), select, input:not([type=radio], [type=checkbox]) {
  min-height: 2.75rem;
}

button.large.large { min-height: 3.5rem; padding-inline: 1.5rem; font-size: 1.125rem }

.card { min-width: 0; padding: 1.25rem }
.card > p.empty { flex: 1; place-content: center }
.card h2 { font-size: 1.2rem }
.screen { display: grid; grid-template-columns: minmax(0, 1fr); gap: 1rem; align-content: start }
.pair { display: grid; grid-template-columns: minmax(0, 1fr); gap: 1rem }
.fields { display: flex; gap: 0.75rem; align-items: end }
.fields > label { flex: 1; min-width: 0 }
.fields > button { align-self: end }
.fields :is(input, select) { width: 100%; min-width: 0 }
.spread { display: flex; flex-wrap: wrap; gap: 0.5rem 1rem; align-items: center; justify-content: space-between }

.headline { display: grid; gap: 0.125rem; container-type: inline-size; --amount-size: 3.25rem }
.headline > * { margin: 0 }
.headline p + h2 { margin-top: 0.75rem }
.headline p { color: var(--muted-foreground) }

.headline .check-both { color: var(--foreground); font-weight: 650 }

.headline .amount {
  color: var(--foreground);
  font-size: min(var(--amount-size), 150cqi / var(--length));
  font-weight: 750;
  line-height: 1.1;
  letter-spacing: -0.02em;
}

.figures { display: grid; grid-template-columns: repeat(auto-fit, minmax(7.5rem, 1fr)); gap: 0.75rem; margin: 0 }
.figures dt { color: var(--muted-foreground); font-size: 0.875rem; font-weight: 400 }
.figures dd { margin: 0; font-size: 1.375rem; font-weight: 650; font-variant-numeric: tabular-nums }

/* The bench has what to do on one side, and the jug on the other. */
.bench { display: grid; grid-template-columns: minmax(0, 1fr) 7rem; gap: 1rem; align-items: center }
.bench .actions { display: flex; flex-wrap: wrap; grid-column: 1 / -1; gap: 0.5rem }
.bench .actions > * { flex: auto }
.bench .actions > .large { flex-basis: 100% }
.bench h2 { text-wrap: wrap }
.bench .amount { --amount-size: clamp(2.5rem, 11vw, 5.5rem) }

@media (min-width: 44rem) {
  .bench { grid-template-columns: minmax(0, 30rem) 16rem; justify-content: space-evenly; gap: 1.5rem 2rem }
  .bench h2 { font-size: 1.5rem }
  .bench .headline { align-self: end }
  .bench .jug { grid-row: span 2 }
  .bench .actions { grid-column: 1; align-self: start }
}

svg text { fill: var(--muted-foreground); font-size: 12px; font-variant-numeric: tabular-nums }
.grid-line { stroke: var(--border) }

@media (min-width: 56rem) {
  .pair { grid-template-columns: repeat(2, minmax(0, 1fr)) }
  .pair.lopsided { grid-template-columns: 24rem minmax(0, 1fr) }
}

@media (max-width: 30rem) {
  .card { padding: 1rem }
}

@media print {
  html, body { background: none }
  .bench .actions, [role=tablist] { display: none }
  .bench { grid-template-columns: minmax(0, 1fr) 8rem }
  .bench .amount { --amount-size: 2.5rem }
  .card { padding: 0; border: 0; box-shadow: none; break-inside: auto }
}
