.shortage, .gaps { display: grid; grid-template-columns: 1fr; gap: 0.5rem }
.large { width: 100% }
