.quote {
  display: grid;
  grid-template-columns: minmax(0, 1fr);
  gap: 0.25rem;
  width: 100%;
  padding: 0.35rem 0.5rem;
  border-radius: 0.4rem;
  text-align: start;
  white-space: normal;
  overflow-wrap: anywhere;
}

.quote:hover { background: var(--secondary); }
.quote[aria-pressed="true"] { background: var(--marker); color: inherit; }
.title { display: flex; align-items: baseline; gap: 0.5rem; }
strong { flex: 1; font-weight: 600; }
.source { max-width: 40%; color: var(--clock); }

code {
  padding: 0 0 0 0.55rem;
  border: 0;
  border-inline-start: 2px solid var(--clock);
  border-radius: 0;
  background: none;
  color: var(--muted-foreground);
  font: 0.72rem/1.45 var(--mono);
  white-space: pre-wrap;
}
