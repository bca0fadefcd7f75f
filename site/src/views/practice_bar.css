.practice {
  margin-bottom: 1rem;
  padding: 0.5rem 0.5rem 0.5rem 1rem;
  border: 1px dashed var(--warning-mark);
  border-radius: var(--radius);
  background: var(--warning-soft);
}

p { margin: 0 }
.row { --gap: 0.25rem }

@media (max-width: 30rem) {
  button :global(svg) { display: none }
}

.gauge { font-size: 1.25rem }
button:not(.ghost) { border: 1px solid var(--border); background: var(--card) }
