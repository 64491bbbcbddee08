.links { display: grid; gap: 0.6rem; margin: 0; padding: 0; list-style: none; }
.link-card { margin: 0; padding: 0.4rem; border: 1px solid var(--border); border-radius: 0.6rem; background: var(--card); }
.withdrawn { border-style: dashed; border-color: var(--input); background: var(--muted); }
.joint { display: flex; align-items: center; gap: 0.4rem; padding: 0.15rem 0.3rem 0.15rem 1rem; }
.joint span { flex: 1; color: var(--muted-foreground); font-size: 0.8rem; }
.joint strong { flex: none; margin-inline-end: 0.4rem; font-size: 0.8rem; }

.contradiction {
  padding: 0.9rem;
  border: 1px solid var(--destructive);
  border-radius: 0.8rem;
  background: var(--destructive-soft);
}

h2 { display: flex; align-items: center; gap: 0.45rem; margin: 0; color: var(--destructive); }
.contradiction p { margin: 0.3rem 0 0.8rem; }
.advice { margin: 0; }
