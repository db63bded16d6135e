.stamp { margin-top: 0.3rem; font-weight: 600; }
.allowance { display: grid; }
.allowance span { color: var(--muted-foreground); }
.verdict { font: 1.45rem/1.3 var(--serif); }

.reckoning {
  display: grid;
  grid-template-columns: repeat(4, 1fr);
  gap: 1rem 3rem;
  margin: 0;
  padding: 1rem 1.5rem;
  border-radius: var(--radius);
  background: color-mix(in srgb, var(--desk) 65%, transparent);
}

.reckoning dt { color: var(--muted-foreground); font-size: 0.8rem; }
.reckoning dd { position: relative; margin: 0; font: 600 2rem/1.2 var(--serif); }
.reckoning dd::before { position: absolute; left: -1.3em; color: var(--muted-foreground); font-weight: 400; }
.reckoning small { font-size: 1rem; font-weight: 400; }
.excused dd { color: var(--excused); }
.overlapped dd { color: var(--overlapped); }
.counted dd { color: var(--counted); }
.excused dd::before, .overlapped dd::before { content: "−"; }
.counted dd::before { content: "="; }

.usage { display: grid; grid-template-columns: 2fr 3fr; gap: 2rem 3rem; margin-top: 1rem; }
.gauges { display: grid; gap: 1.4rem; align-content: start; margin: 0; padding: 0; list-style: none; }
.gauge { display: grid; grid-template-columns: 1fr auto; gap: 0.4rem 1rem; align-items: baseline; }
.gauge > :first-child { overflow-wrap: anywhere; }
.used { font: 600 1.25rem/1 var(--serif); text-align: end; }
.uptime { color: var(--muted-foreground); }
.balance { color: var(--muted-foreground); text-align: end; }
.over .balance { color: var(--counted); font-weight: 600; }

.track { position: relative; grid-column: 1 / -1; height: 0.7rem; border-radius: 2px; background: var(--desk); }
.fill { height: 100%; border-radius: 2px; background: var(--series); }

.limit {
  position: absolute;
  inset-block: -0.25rem;
  width: 2px;
  background: var(--foreground);
  outline: 1px solid var(--paper);
}

@media screen and (max-width: 44rem) {
  .usage { grid-template-columns: 1fr; }
  .reckoning { grid-template-columns: 1fr; gap: 0.25rem; padding: 0.75rem 1rem; }
  .reckoning > div { display: flex; align-items: baseline; justify-content: space-between; }
  .reckoning dd { font-size: 1.4rem; }
}
