.opening { display: grid; justify-items: start; gap: 0.6rem; }
ul { display: grid; grid-template-columns: minmax(0, 1fr); gap: 0.6rem; margin: 0; padding: 0; list-style: none; }
p { display: flex; align-items: baseline; gap: 0.5rem; margin: 0; overflow-wrap: anywhere; }

.assumption {
  display: grid;
  grid-template-columns: minmax(0, 1fr);
  gap: 0.3rem;
  margin: 0;
  padding: 0.7rem 0.7rem 0.5rem 0.9rem;
  border: 1px solid var(--border);
  border-radius: 0.6rem;
  background: var(--card);
}

.withdrawn { border-style: dashed; border-color: var(--input); background: var(--muted); }

/* It's drawn in outline, where the tag of a piece of evidence is solid. */
.label {
  flex: none;
  min-width: 1.9rem;
  padding: 0 0.3rem;
  border: 1px solid;
  border-radius: 0.3rem;
  color: var(--belief);
  font: 700 0.7rem/1rem var(--mono);
  text-align: center;
}

.statement { font-weight: 600; }
.reason { padding-inline-start: 2.4rem; color: var(--muted-foreground); }
.actions { display: flex; align-items: center; justify-content: end; gap: 0.4rem; }
.actions span { flex: 1; color: var(--muted-foreground); font-size: 0.8rem; }
