.welcome { max-width: 70rem; margin-inline: auto; padding: 1.5rem 1.5rem 4rem; }
.name, .private, .led, .sample { display: flex; align-items: center; gap: 0.5rem; margin: 0; }
.name { font-size: 1.05rem; font-weight: 700; }

.hero {
  display: grid;
  grid-template-columns: minmax(0, 1.3fr) minmax(0, 1fr);
  align-items: center;
  gap: 2.5rem 4rem;
  margin-block: clamp(2rem, 16vh, 10rem) 4rem;
}

h1 { margin: 0; font-size: clamp(2rem, 4.4vw, 3.1rem); line-height: 1.15; letter-spacing: -0.03em; }

mark {
  display: inline-block;
  padding: 0;
  background: linear-gradient(transparent 50%, var(--marker-strong) 50% 92%, transparent 92%);
  color: inherit;
}

.lead { margin-block: 1.25rem 1.75rem; color: var(--muted-foreground); font-size: 1.1rem; }
.hero button { min-height: 2.7rem; padding-inline: 1.1rem; font-size: 0.95rem; }
.private { margin-top: 1rem; }

figure {
  margin: 0;
  padding: 1.5rem;
  border: 1px solid var(--border);
  border-radius: 1rem;
  background: var(--card);
  box-shadow: 0 1.5rem 3rem -1.5rem rgb(60 40 0 / 25%);
}

.sample { padding: 0.55rem 0.6rem; border-radius: 0.3rem; background: var(--marker); font: 0.8rem var(--mono); }
.sample b { color: var(--clock); }
.led { padding: 0.7rem 1.1rem; color: var(--muted-foreground); font-style: italic; }
figcaption { margin-top: 1.25rem; padding-top: 1rem; border-top: 1px solid var(--border); color: inherit; font-size: 0.95rem; }
.link { white-space: normal; text-align: start; overflow-wrap: anywhere; }

@media (width < 52rem) {
  .hero { grid-template-columns: minmax(0, 1fr); margin-block: 2rem; }
}
