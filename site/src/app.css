.masthead, main { padding-inline: max(0.75rem, 50vw - 35rem) }
main { padding-block: 1rem 4rem }

.masthead {
  display: flex;
  flex-wrap: wrap;
  gap: 0.5rem 2rem;
  align-items: center;
  justify-content: space-between;
  padding-block: 0.625rem;
  background: var(--storm);
  color: var(--on-storm);
}

h1 { display: flex; gap: 0.5rem; align-items: center; color: inherit; font-size: 1.125rem }
h1 :global(svg) { width: 1.5rem; height: 1.5rem; color: var(--signal) }
