.chart {
  --captions: 38%;
  --axis: 1.4rem;
  position: relative;
  container-type: inline-size;
  isolation: isolate;
}

.band { border-radius: 0.4rem; outline: 1px dashed var(--warning-mark); outline-offset: -1px; }

.chart-row {
  display: grid;
  grid-template-columns: var(--captions) minmax(0, 1fr);
  align-items: stretch;
  gap: 0;
  width: 100%;
  min-height: 0;
  padding: 0;
  border: 0;
  border-radius: 0.4rem;
  font-size: 0.8rem;
}

.chart-row:hover { background: var(--secondary); }
.chart-row[aria-pressed="true"] { background: var(--marker); color: inherit; }
.caption { display: flex; align-items: center; gap: 0.4rem; padding-inline: 0.25rem; }
.words { overflow: hidden; text-overflow: ellipsis; white-space: nowrap; }
.track { position: relative; }

.bar {
  --fill: color-mix(in srgb, var(--clock) 28%, transparent);
  position: absolute;
  top: calc(50% - 6px);
  height: 12px;
  border-radius: 3px;
  background: linear-gradient(90deg, var(--left, var(--fill)), var(--fill) 30% 70%, var(--right, var(--fill)));
}

.open-left { --left: transparent; }
.open-right { --right: transparent; }

.dot {
  position: absolute;
  z-index: 1;
  top: 50%;
  width: 10px;
  height: 10px;
  margin: -5px;
  border-radius: 50%;
  background: var(--clock);
}

svg {
  position: absolute;
  top: 0;
  left: var(--captions);
  width: calc(100% - var(--captions));
  height: calc(100% - var(--axis));
  overflow: visible;
  fill: var(--foreground);
  pointer-events: none;
}

.rule { stroke: var(--foreground); opacity: 0.1; }
.arrow { stroke: var(--foreground); stroke-width: 1.3; }
.axis { position: relative; height: var(--axis); margin-left: var(--captions); }

.axis span {
  position: absolute;
  top: 0.3rem;
  width: 12.5ch;
  translate: -50%;
  color: var(--muted-foreground);
  font: 0.65rem/1.1 var(--mono);
  text-align: center;
}

.axis .last { translate: -75%; }

@container (width < 32rem) {
  .axis span:nth-child(even) { display: none; }
}
