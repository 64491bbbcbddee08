.log {
  display: flex;
  flex-direction: column;
  flex: 1 1 0;
  min-height: 8.5rem;
}

.log.folded { flex: none; min-height: 0; }

header {
  display: flex;
  align-items: center;
  gap: 0.6rem;
  padding: 0.1rem 0.5rem;
  border-top: 1px solid var(--border);
  background: color-mix(in srgb, var(--clock) 9%, var(--background));
}

header > :global(.end) { margin-inline-start: auto; }

.name {
  display: flex;
  align-items: center;
  gap: 0.3rem;
  width: auto;
  color: var(--clock);
  font-weight: 650;
  overflow-wrap: anywhere;
}

.alert {
  display: flex;
  flex-wrap: wrap;
  gap: 0 0.6rem;
  margin: 0;
  padding: 0.2rem 0.75rem;
  border-radius: 0;
  font-size: 0.8rem;
}

.alert button { font-size: inherit; }
.nothing { margin: 0; padding: 0.75rem 1rem; }
.lines { flex: 1; min-height: 0; overflow: auto; font: 0.75rem/1.125rem var(--mono); }
.lines:focus-visible { outline-offset: -2px; }

.line {
  display: grid;
  grid-template-columns: minmax(2.1rem, auto) minmax(0, 1fr) minmax(1.9rem, auto);
  align-items: start;
  gap: 0.6rem;
  padding: 2px 0.6rem 2px 0;
  cursor: pointer;
}

.line:hover { background: var(--secondary); }
.line.marked { background: var(--marker); }
.line[aria-selected="true"] { background: var(--marker-strong); box-shadow: inset 3px 0 var(--foreground); }
.lines:focus-visible .cursor { outline: 2px solid var(--ring); outline-offset: -2px; }
.note { font: italic 500 0.8rem/1.125rem var(--font-sans); overflow-wrap: anywhere; }
.note::before { content: "↳ "; }
.tags { display: grid; gap: 2px; }
.gutter { text-align: end; color: var(--muted-foreground); user-select: none; }
.backward .gutter { color: var(--warning); font-weight: 700; text-decoration: underline wavy; }
.text { white-space: pre-wrap; overflow-wrap: anywhere; }
.stamp { color: var(--clock); }

@media (width < 60rem) {
  .log { flex: none; min-height: 0; }
  .lines { flex: none; max-height: 16rem; }
}
