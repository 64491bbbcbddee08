/* It keeps its height when nothing is selected, so that a click doesn't move the lines above it. */
.inspector {
  display: flex;
  flex: none;
  flex-direction: column;
  justify-content: center;
  gap: 0.45rem;
  min-height: 8.5rem;
  padding: 0.5rem 0.75rem;
  border-top: 1px solid var(--border);
  background: var(--sidebar);
}

p { margin: 0; }
.hint { display: flex; justify-content: center; align-items: center; gap: 0.5rem; }
.heading, .actions { display: flex; align-items: center; gap: 0.5rem; }
.actions { flex-wrap: wrap; }
.heading strong { max-width: 45%; overflow-wrap: anywhere; }
.reading { flex: 1; }
.remove { margin-inline-start: auto; }
textarea { width: 100%; min-height: 0; max-height: 8rem; resize: none; }

.prompt {
  display: grid;
  flex: 1;
  place-content: center;
  justify-items: center;
  gap: 0.6rem;
  border: 2px dashed var(--ring);
  border-radius: 0.6rem;
  background: var(--marker);
}

@media (width < 60rem) {
  .inspector { position: sticky; bottom: 0; border-bottom: 1px solid var(--border); }
  .inspector.idle { min-height: 0; }
}
