.card.call-card { padding: 0; overflow: hidden }

.call {
  display: grid;
  align-content: center;
  gap: 0.25rem;
  min-height: 11.5rem;
  padding: 1rem 1.25rem;
  background: linear-gradient(160deg, #1b4660, var(--storm));
  color: var(--on-storm);
  text-align: center;
}

.call > * { margin: 0 }
.call h2 { color: inherit }
.call.due { background: var(--signal); color: #241a00 }
.call.due h2 { font-size: 2.25rem; font-weight: 750; line-height: 1.15 }
[role=timer] { font-size: 4rem; font-weight: 700; line-height: 1.05; font-variant-numeric: tabular-nums }
.advice { opacity: 0.88; text-wrap: balance }
.answer { --gap: 0.5rem; padding: 1.25rem 1.25rem 0.75rem }
.answer > button { width: 100% }
