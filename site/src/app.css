.masthead, main { padding-inline: max(0.75rem, 50vw - 35rem) }
main { padding-block: 1rem 4rem }

.masthead {
  display: flex;
  flex-wrap: wrap;
  gap: 0.25rem 0.5rem;
  align-items: center;
  justify-content: space-between;
  padding-block: 0.625rem;
  background: var(--storm);
  color: var(--on-storm);
}

h1 { margin: 0; display: flex; gap: 0.5rem; align-items: center; color: inherit; font-size: clamp(1rem, 4.5vw, 1.125rem) }
h1 :global(svg) { width: 1.5rem; height: 1.5rem; color: var(--signal) }

.masthead :global([role=tablist]) {
  flex: 0 1 21rem;
  gap: 0;
  margin: 0;
  padding: 0.25rem;
  border: 0;
  border-radius: 2rem;
  background: #ffffff1a;
  box-shadow: none;
}

.masthead :global([role=tab]) {
  flex: 1;
  justify-content: center;
  margin: 0;
  border: 0;
  border-radius: 2rem;
  color: var(--on-storm-muted);
  box-shadow: none;
}

.masthead :global([role=tab][aria-selected=true]) { background: var(--on-storm); color: var(--storm) }
main :global([role=tabpanel]) { margin: 0; padding: 0 }
.stage { outline: none }

.chime { margin-inline-start: auto; background: none; color: var(--on-storm) }

.calling::after {
  content: "";
  display: inline-block;
  width: 0.6em;
  height: 0.6em;
  margin-inline-start: 0.4em;
  border-radius: 50%;
  background: var(--signal);
}

.wake {
  position: fixed;
  inset: auto 0 1rem;
  width: max-content;
  margin-inline: auto;
  background: var(--signal);
  color: #241a00;
  box-shadow: 0 4px 16px #0005;
}

@media (max-width: 44rem) {
  .masthead :global([role=tablist]) { flex-basis: 100% }
}

@media print {
  .masthead { background: none; color: inherit }
  .chime, .wake { display: none }
  main :global([role=tabpanel]) { outline: none }
}
