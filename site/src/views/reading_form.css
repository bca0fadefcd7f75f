.segmented, .large { width: 100% }
.segmented button { flex: 1 }
form .fields { align-items: start }
form :global(input) { font-size: 1.5rem; font-weight: 600 }
form :global(input::placeholder) { font-weight: 400 }
