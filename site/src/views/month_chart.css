.month-chart {
  display: grid;
  grid-template: minmax(11rem, 1fr) auto / minmax(0, 1fr) 7% fit-content(37%);
  row-gap: 1.9rem;
  padding-top: 0.5rem;
  color: var(--muted-foreground);
}

figcaption { grid-column: 1 / -1; font-size: 0.8rem; }

.plot { position: relative; border-bottom: 1px solid var(--border); }
.plot svg { position: absolute; width: 100%; height: 100%; overflow: visible; }

polyline, line {
  fill: none;
  stroke: var(--series);
  stroke-linejoin: round;
  vector-effect: non-scaling-stroke;
}

.week { position: absolute; inset-block: 0; border-left: 1px solid var(--border); }
.week small { position: absolute; top: calc(100% + 0.2rem); translate: -30%; white-space: nowrap; }
.ceiling { position: absolute; inset-inline: 0; }
.ceiling, .allowed { border-top: 1px dashed var(--foreground); }

.crossing {
  position: absolute;
  width: 0.75rem;
  height: 0.75rem;
  border: 2.5px solid var(--series);
  border-radius: 50%;
  background: var(--paper);
  translate: -50% -50%;
}

/* The leaders are as high as the plot and the names make them. */
.leaders { --series: var(--muted-foreground); width: 100%; height: 0; min-height: 100%; overflow: visible; }
.leaders line { stroke-width: 0.75px; }

.names { display: grid; grid-auto-rows: 1fr; margin: 0; padding: 0; color: var(--foreground); font-size: 0.8rem; line-height: 1.15; }
.names li { display: flex; gap: 0.3rem; align-items: center; margin: 0; padding-block: 0.15rem; overflow-wrap: anywhere; }
.sample { flex: none; width: 34px; }
svg.sample { height: 4px; }

@media screen and (max-width: 32rem) {
  .names, .week small { font-size: 0.7rem; }
}
