.crate {
  display: grid;
  grid-template-columns: repeat(6, minmax(0, 1fr));
  gap: 0.25rem 0.125rem;
  margin: 0;
  padding: 0.5rem;
  border-bottom: 6px solid var(--border);
  border-radius: var(--radius);
  background: var(--ground);
  list-style: none;
}

@media (min-width: 40rem) {
  .crate { grid-template-columns: repeat(12, minmax(0, 1fr)) }
}

li {
  display: grid;
  grid-template-columns: minmax(0, 1fr);
  justify-items: center;
  align-content: start;
  margin: 0;
  padding: 0.25rem;
  border-radius: 8px;
}

li span { font-size: 0.8125rem; font-weight: 600; font-variant-numeric: tabular-nums }
li span.long { font-size: 0.6875rem; letter-spacing: -0.03em }
li small { color: var(--muted-foreground); font-size: 0.8125rem; white-space: nowrap }
li svg { width: 100%; max-width: 2.6rem }
.glass { fill: var(--card); stroke: var(--input); stroke-width: 1.25 }
.cap { fill: var(--input) }
.water { fill: var(--water) }
.rest { fill: var(--water); opacity: 0.25 }
.water, .rest { transition: y 0.6s, height 0.6s }
.tag { fill: var(--card) }
li text { fill: var(--foreground); font-size: 11px; font-weight: 700 }
[aria-current=true] .cap { fill: var(--signal); stroke: var(--foreground) }
[aria-current=true] .glass { stroke: var(--foreground); stroke-width: 2.25 }

.name { font-weight: 600; white-space: nowrap }

.name::before {
  content: "";
  display: inline-block;
  width: 0.7em;
  height: 0.7em;
  margin-inline-end: 0.5em;
  border-radius: 50%;
  background: var(--water);
  print-color-adjust: exact;
}
