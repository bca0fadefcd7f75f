figure { margin: 0; padding: 1rem; border-radius: var(--radius); background: var(--ground) }
svg { width: 100%; height: 60px; overflow: visible }
.mark { stroke: var(--water); stroke-width: 5; stroke-linecap: round }
figcaption { margin-top: 0.5rem; color: var(--muted-foreground); font-size: 0.9375rem }
strong { color: var(--foreground) }
