@import "stet/look";

@palette { color: #b4432a; gray: warm; buttons: ink }

:root {
  --radius: 6px;
  --serif: "Iowan Old Style", Charter, "Palatino Linotype", Georgia, "Liberation Serif", serif;
  --desk: light-dark(#f3efe8, #151311);
  --paper: light-dark(#fff, #1e1b19);
  --background: var(--paper);

  /* A minute has the same color wherever it's shown. */
  --counted: light-dark(#b4432a, #f08a6e);
  --excused: light-dark(#1c7566, #5cc7b3);
  --overlapped: light-dark(#766e66, #a59c93);
}

html, body { background: var(--desk); }

main {
  max-width: 70rem;
  margin: 0 auto 4rem;
  padding: clamp(1rem, 4vw, 3rem);
  border: 1px solid var(--border);
  border-radius: var(--radius);
  background: var(--paper);
  box-shadow: 0 12px 32px -20px rgb(60 40 20 / 0.3);
  print-color-adjust: exact;
}

h1, h2, h3 { margin: 0; font-family: var(--serif); font-weight: 600; letter-spacing: -0.01em; }
h1 { font-size: clamp(1.9rem, 5vw, 2.6rem); line-height: 1.1; }
h2 { font-size: 1.6rem; }
h3 { font-size: 1.3rem; }
h1, h2, h3, p { overflow-wrap: anywhere; }
p, figure { margin: 0; }

/* A sheet is a column of parts, each of which may begin with a heading and its buttons. */
.sheet, .part { display: grid; grid-template-columns: minmax(0, 1fr); align-content: start; }
.sheet { gap: 2.75rem; }
.part { gap: 1rem; scroll-margin-top: 1.5rem; }

.part > header {
  display: flex;
  flex-wrap: wrap;
  gap: 0.5rem 1.5rem;
  align-items: end;
  justify-content: space-between;
  padding-bottom: 0.6rem;
  border-bottom: 2px solid var(--foreground);
}

.eyebrow {
  color: var(--muted-foreground);
  font-size: 0.75rem;
  font-weight: 600;
  letter-spacing: 0.08em;
  text-transform: uppercase;
}

.series-0 { --series: light-dark(#2b5c9e, #7fb0f0); }
.series-1 { --series: light-dark(#b97a0c, #e8b454); }
.series-2 { --series: light-dark(#82499c, #c99be0); }
.series-3 { --series: light-dark(#5c7a1e, #a9cc62); }
.series-4 { --series: light-dark(#b0407c, #ee8fc0); }
.series-5 { --series: light-dark(#1f8aa6, #6ed0e8); }
.series-6 { --series: light-dark(#c2271d, #ff7a70); }
.series-7 { --series: light-dark(#0b7a4b, #4fd69a); }
.series-8 { --series: light-dark(#6b4423, #c9a183); }
.series-9 { --series: light-dark(#4a2fd6, #9d8cff); }
.series-10 { --series: light-dark(#3a4450, #c5ced9); }
.series-11 { --series: light-dark(#d4570a, #ff9d42); }

.note { display: block; color: var(--muted-foreground); font-weight: 400; }
.totaled tbody tr:last-child > * { font-weight: 700; }
.totaled tbody tr:last-child { --row-background: color-mix(in srgb, var(--desk) 65%, var(--paper)); }

dialog.editor { width: min(34rem, 100vw - 1.5rem); }
dialog.editor h2 { margin-bottom: 1rem; }
.pair { display: grid; grid-template-columns: repeat(auto-fit, minmax(13rem, 1fr)); gap: 1rem; align-items: start; }
.choices { display: flex; flex-flow: row wrap; gap: 0.4rem 1.25rem; }
.choices .field-error { flex-basis: 100%; }
.preview { display: grid; padding: 0.6rem 0.8rem; border-radius: var(--radius); background: var(--desk); }

@media print {
  :root { --font-size: 11px; --spacing: 3px; font-size: 12px; }
  html, body { background: none; }
  main { max-width: none; margin: 0; padding: 0; border: 0; box-shadow: none; }
  .part { break-inside: avoid; }
  .screen-only { display: none !important; }

  /* An open dialog, such as a letter, is printed alone. The look only covers the rest of the page,
     whose text could then be copied out of a PDF. */
  :has(dialog[open]) > :not(dialog[open], :has(dialog[open])) { display: none !important; }
}
