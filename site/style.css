@import "stet/look";

@palette { color: #b7791f; gray: warm; buttons: ink }

:root {
  --mono: ui-monospace, "SF Mono", Menlo, Consolas, "DejaVu Sans Mono", monospace;
  --marker: light-dark(#fff3b8, #3d3512);
  --marker-strong: light-dark(#ffe266, #574a10);
  --belief: light-dark(#0b6a86, #74d0ec);
}

h2 { font-size: 1.05rem; }

/* What's scrolled to stays clear of the bar that a phone keeps at the top. */
@media (width < 60rem) {
  :root { scroll-padding-top: 2.5rem; }
}

/* Each machine keeps one color throughout the page. Red is left for contradictions. */
.clock-0 { --clock: light-dark(#1d56c4, #8ab4ff); }
.clock-1 { --clock: light-dark(#8a32b8, #d8a4f7); }
.clock-2 { --clock: light-dark(#086b58, #5fd6b8); }
.clock-3 { --clock: light-dark(#9c4606, #f7b070); }
.clock-4 { --clock: light-dark(#ad1f68, #f99cc8); }
.clock-5 { --clock: light-dark(#4d5c70, #b4c2d4); }

.tag {
  display: inline-block;
  flex: none;
  min-width: 1.9rem;
  padding: 0 0.3rem;
  border-radius: 0.3rem;
  background: var(--clock);
  color: var(--background);
  font: 700 0.7rem/1.125rem var(--mono);
  text-align: center;
}

.basis { margin: 0; color: var(--belief); }
