.picker { display: flex; align-items: center; gap: 0.5rem; color: var(--muted-foreground); font-weight: 400; white-space: nowrap; }
.picker select { width: auto; max-width: 10rem; }

.offset {
  display: flex;
  flex-direction: column;
  gap: 0.1rem;
  margin: 0;
  padding: 0.55rem 0.8rem;
  border-radius: 0.6rem;
  background: color-mix(in srgb, var(--clock) 9%, var(--background));
  overflow-wrap: anywhere;
}

.machine { color: var(--clock); font-weight: 650; }
strong { font-size: 1.05rem; }
.slider { display: grid; margin-top: auto; }
.slider input { width: 100%; min-width: 0; --ring: var(--clock); }

/* It has room to wrap, so that the chart doesn't move as the slider is dragged. */
.tried { min-height: 2lh; font-variant-numeric: tabular-nums; }
