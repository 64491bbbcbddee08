.logs { display: flex; flex-direction: column; height: 100%; }
.tools { display: flex; gap: 0.5rem; padding: 0.5rem 0.75rem; }
.tools input { flex: 1; min-width: 0; }
.stacked { display: flex; flex-direction: column; flex: 1; min-height: 0; overflow: auto; }
.empty { flex: none; margin: 0; padding: 1rem; border-top: 1px solid var(--border); }
