.steps { margin: 0; padding: 0; list-style: none; }

.step {
  display: grid;
  grid-template-columns: 1.6rem minmax(0, 1fr);
  gap: 0.5rem;
  margin: 0;
  padding-bottom: 0.9rem;
}

/* This draws the rail from one step's number to the next. */
.step:not(:last-child) {
  background: linear-gradient(var(--border), var(--border)) calc(0.8rem - 1px) 0 / 2px 100% no-repeat;
}

.count {
  height: 1.6rem;
  border-radius: 50%;
  background: var(--foreground);
  color: var(--background);
  font-size: 0.75rem;
  font-weight: 700;
  line-height: 1.6rem;
  text-align: center;
}

.entries { display: grid; grid-template-columns: minmax(0, 1fr); gap: 0.6rem; }
.uncertain .count { background: var(--warning); }
.uncertain .entries { padding: 0.5rem 0.3rem; border: 1.5px dashed var(--warning-mark); border-radius: 0.6rem; }

p { margin: 0; padding-inline: 0.5rem; font-size: 0.8rem; }
.doubt { display: flex; align-items: center; gap: 0.4rem; font-weight: 650; }
.doubt, .unordered { color: var(--warning); }
.assumed { color: var(--belief); }
.facts { display: flex; flex-wrap: wrap; align-items: center; gap: 0 0.75rem; min-height: 1.6rem; }
.when { font: 600 0.75rem var(--mono); }
.causes, .relative { color: var(--muted-foreground); }
.relative { margin-inline-start: auto; }
.arranged, .by-hand, .moves { display: flex; flex-wrap: wrap; align-items: center; gap: 0.4rem; }
.arranged { justify-content: space-between; }
.by-hand { font-weight: 650; }
.moves { justify-content: end; gap: 0 0.25rem; padding-inline: 0.5rem; border-radius: 0.4rem; }
.held { margin-inline-end: auto; color: var(--muted-foreground); font-size: 0.8rem; }
