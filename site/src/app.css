.masthead, main { padding-inline: max(0.75rem, 50vw - 35rem) }
main { padding-block: 1rem 4rem }

.masthead {
  display: flex;
  flex-wrap: wrap;
  gap: 0.5rem 2rem;
  align-items: center;
  justify-content: space-between;
  padding-block: 0.625rem;
  background: var(--storm);
  color: var(--on-storm);
}

h1 { margin: 0; display: flex; gap: 0.5rem; align-items: center; color: inherit; font-size: 1.125rem }
h1 :global(svg) { width: 1.5rem; height: 1.5rem; color: var(--signal) }

.masthead :global([role=tablist]) {
  flex: 0 1 21rem;
  gap: 0;
  margin: 0;
  padding: 0.25rem;
  border: 0;
  border-radius: 2rem;
  background: #ffffff1a;
  box-shadow: none;
}

.masthead :global([role=tab]) {
  flex: 1;
  justify-content: center;
  margin: 0;
  border: 0;
  border-radius: 2rem;
  color: var(--on-storm-muted);
  box-shadow: none;
}

.masthead :global([role=tab][aria-selected=true]) { background: var(--on-storm); color: var(--storm) }
main :global([role=tabpanel]) { margin: 0; padding: 0 }

@media (max-width: 44rem) {
  .masthead :global([role=tablist]) { flex-basis: 100% }
}

@media print {
  .masthead { background: none; color: inherit }
}
