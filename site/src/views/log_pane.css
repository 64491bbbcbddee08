.log {
  display: flex;
  flex-direction: column;
  flex: 1 1 0;
  min-height: 8.5rem;
}

.log.folded { flex: none; min-height: 0; }

header {
  display: flex;
  align-items: center;
  gap: 0.6rem;
  padding: 0.1rem 0.5rem;
  border-top: 1px solid var(--border);
  background: color-mix(in srgb, var(--clock) 9%, var(--background));
}

header > :global(.end) { margin-inline-start: auto; }

.name {
  display: flex;
  align-items: center;
  gap: 0.3rem;
  width: auto;
  color: var(--clock);
  font-weight: 650;
  overflow-wrap: anywhere;
}

.nothing { margin: 0; padding: 0.75rem 1rem; }
.lines { flex: 1; min-height: 0; overflow: auto; font: 0.75rem/1.125rem var(--mono); }
.line { display: flex; align-items: start; gap: 0.7rem; padding: 2px 0.6rem 2px 0; }
.gutter { flex: none; width: 2.6rem; text-align: end; color: var(--muted-foreground); user-select: none; }
.text { flex: 1; min-width: 0; white-space: pre-wrap; overflow-wrap: anywhere; }
.stamp { color: var(--clock); }

@media (width < 60rem) {
  .log { flex: none; min-height: 0; }
  .lines { flex: none; max-height: 16rem; }
}
