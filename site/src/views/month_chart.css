.month-chart { display: grid; grid-template-rows: 1fr auto; max-height: 28rem; color: var(--muted-foreground); }
figcaption { font-size: 0.8rem; }

.plot { position: relative; min-height: 11rem; margin-block: 0.5rem 1.9rem; border-bottom: 1px solid var(--border); }
.plot svg { position: absolute; width: 100%; height: 100%; overflow: visible; }

polyline {
  fill: none;
  stroke: var(--series);
  stroke-linejoin: round;
  stroke-width: 2.5px;
  vector-effect: non-scaling-stroke;
}

.week { position: absolute; inset-block: 0; border-left: 1px solid var(--border); }
.week small { position: absolute; top: calc(100% + 0.2rem); translate: -30%; white-space: nowrap; }
.ceiling { position: absolute; inset-inline: 0; border-top: 1px dashed; color: var(--foreground); }
.ceiling small { position: absolute; bottom: 0.15rem; left: 0.4rem; }

.crossing {
  position: absolute;
  width: 0.75rem;
  height: 0.75rem;
  border: 2.5px solid var(--series);
  border-radius: 50%;
  background: var(--paper);
  translate: -50% -50%;
}
