.results { display: flex; flex-direction: column; height: 100%; }
.tabs { flex: none; margin: 0; padding: 0.55rem 1.25rem 0; }

.panel {
  display: grid;
  flex: 1;
  grid-template-columns: minmax(0, 1fr);
  align-content: start;
  gap: 1.4rem;
  min-height: 0;
  margin: 0;
  padding: 1rem 1.25rem 2rem;
  overflow: auto;
}

h2 { margin: 0 0 0.2rem; }
.summary { margin: 0 0 0.75rem; }
.summary + .basis { margin: -0.5rem 0 0.75rem; }
.guide { display: grid; gap: 0.6rem; margin: 0; padding: 1rem 1rem 1rem 2.2rem; border-radius: 0.6rem; background: var(--sidebar); }

@media (width < 40rem) {
  .tabs { flex-wrap: wrap; row-gap: 0; }
  .tabs, .panel { padding-inline: 0.75rem; }
}
