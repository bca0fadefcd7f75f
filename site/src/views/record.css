.caveats { display: grid; grid-template-columns: 1fr; gap: 0.5rem; list-style: none }
.caveats li { margin: 0; break-inside: avoid }
