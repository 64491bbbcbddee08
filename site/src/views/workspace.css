@media (width >= 60rem) {
  .workspace { display: grid; grid-template: auto minmax(0, 1fr) / minmax(0, 1fr); height: 100dvh; }
}

nav {
  position: sticky;
  z-index: 2;
  top: 0;
  display: grid;
  grid-template-columns: 1fr 1fr;
  align-items: center;
  height: 2.5rem;
  border-bottom: 1px solid var(--border);
  background: var(--sidebar);
}
