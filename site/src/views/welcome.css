.welcome {
  display: grid;
  overflow: hidden;
  border-radius: 1.25rem;
  background: linear-gradient(110deg, var(--storm) 25%, #25566f);
  color: var(--on-storm);
}

.pitch { display: grid; gap: 0.875rem; align-content: center; justify-items: start; padding: 1.25rem }
h2 { margin: 0; color: inherit; font-size: clamp(1.625rem, 4vw, 2.5rem); font-weight: 750 }
p { margin: 0; color: #c9dde8; font-size: 1.0625rem }
button { background: var(--signal); color: #241a00; font-weight: 650 }
button:hover { filter: brightness(1.06) }

.scene { width: 100%; height: auto }
.bank { fill: #1d4f4a }
.wall { fill: #61798a }
.coping { fill: #8aa0ae }
.pipe { fill: #091823; stroke: #9db1bd; stroke-width: 10 }
.spill { fill: #56c1e3 }
.pool { fill: #2a9fc4 }
.staff { fill: var(--signal) }
.current { fill: none; stroke: #d9f4fc; stroke-width: 3; stroke-dasharray: 18 27; stroke-linecap: round }
.rain { stroke: #cfeaf6; stroke-width: 1.5; stroke-linecap: round; opacity: 0.4 }

/* The rain stops after half a minute, to spare the battery for the real storm. */
.rain, .current { animation: fall 0.9s linear 32 }

@keyframes fall { to { stroke-dashoffset: -90 } }

@media (prefers-reduced-motion: reduce) {
  .rain, .current { animation-play-state: paused }
}

@media (min-width: 44rem) {
  .welcome { grid-template-columns: 8fr 7fr }
  .pitch { padding: 2rem 0 2rem 2rem }
  .scene { height: 100% }
}
