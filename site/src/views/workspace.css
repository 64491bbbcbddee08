@media (width >= 60rem) {
  .workspace { display: grid; grid-template: auto minmax(0, 1fr) / minmax(0, 1fr); height: 100dvh; }
}
