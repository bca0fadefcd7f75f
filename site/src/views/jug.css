.jug { display: grid; justify-items: center; gap: 0.25rem; margin: 0 }
svg { width: 100%; max-width: 16rem }
figcaption { color: var(--muted-foreground); font-size: 1rem; text-align: center }
strong { color: var(--foreground) }
.glass { fill: var(--ground); stroke: var(--input); stroke-width: 3; stroke-linejoin: round }
.handle { fill: none; stroke: var(--input); stroke-width: 9 }
.graduation { stroke: var(--foreground); opacity: 0.45 }
.goal { stroke: var(--foreground); stroke-width: 1.5; stroke-dasharray: 5 4 }
.layer rect { fill: var(--water) }
.layer text { fill: #0a1b26; font-size: 11px; font-weight: 700 }

@media (prefers-reduced-motion: no-preference) {
  .layer { transform-box: fill-box; transform-origin: bottom; animation: rise 0.6s ease-out }
}

@keyframes rise { from { transform: scaleY(0) } }
