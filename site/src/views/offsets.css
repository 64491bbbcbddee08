.picker { display: flex; align-items: center; gap: 0.5rem; color: var(--muted-foreground); font-weight: 400; white-space: nowrap; }
.picker select { width: auto; max-width: 10rem; }

.offset {
  display: flex;
  flex-direction: column;
  gap: 0.1rem;
  margin: 0;
  padding: 0.55rem 0.8rem;
  border-radius: 0.6rem;
  background: color-mix(in srgb, var(--clock) 9%, var(--background));
  overflow-wrap: anywhere;
}

.machine { color: var(--clock); font-weight: 650; }
strong { font-size: 1.05rem; }
.slider { display: flex; align-items: center; gap: 0.5rem; margin-top: auto; }
.slider input { flex: 1; min-width: 0; --ring: var(--clock); }
.tried { flex: none; width: min(45%, 9.5rem); text-align: end; font-variant-numeric: tabular-nums; }
