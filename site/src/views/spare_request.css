.request { display: grid; grid-template-columns: minmax(0, 1fr); gap: 0.5rem; margin: 0 0 0.5rem }
h3, p, form { margin: 0 }
h3 { color: inherit; font-size: 1.25rem }
