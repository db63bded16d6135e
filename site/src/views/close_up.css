.close-up {
  display: grid;
  grid-template-columns: 14rem minmax(0, 1fr);
  gap: 0.4rem 1rem;
  align-items: end;
  padding: 1rem 1.25rem;
  border-radius: var(--radius);
  background: color-mix(in srgb, var(--desk) 65%, transparent);
  break-inside: avoid;
}

figcaption { display: flex; flex-wrap: wrap; grid-column: 1 / -1; gap: 0.25rem 1rem; margin-bottom: 0.25rem; }
figcaption strong { margin-inline-end: auto; }
.key { display: flex; gap: 0.35rem; align-items: center; font-size: 0.8rem; }
.key i { width: 0.8rem; height: 0.8rem; }
.label { overflow-wrap: anywhere; }
small { color: var(--muted-foreground); }

.lane { position: relative; height: 2rem; border-bottom: 1px solid var(--border); }
.lane.result { height: 3.5rem; margin-top: 0.6rem; border-color: var(--foreground); }
.lane i { position: absolute; bottom: 0; min-width: 2px; min-height: 3px; }

.counted { background: var(--counted); }
.overlapped { color: var(--overlapped); --slant: 45deg; }
.excused { color: var(--excused); --slant: -45deg; }

.overlapped, .excused {
  border: 1px solid;
  background: repeating-linear-gradient(var(--slant), currentColor 0 1px, transparent 1.5px 5px) var(--paper);
}

.axis, .sum { grid-column: -2; }
.axis { position: relative; height: 1.6rem; line-height: 1.1; white-space: pre; }
.axis small { position: absolute; top: -0.2rem; translate: -50%; }
.axis small:first-child { translate: 0; }
.axis small:last-child { translate: -100%; }
.sum { font: 1.1rem var(--serif); }

@media screen and (max-width: 44rem) {
  .close-up { grid-template-columns: minmax(0, 1fr); padding-inline: 0.75rem; }
}
