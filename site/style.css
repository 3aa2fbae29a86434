@import "stet/look";

/* Ink on paper. Red is only for an area that's short, and blue for the trial link. */
@palette { color: #1f5fa8; gray: warm; buttons: ink }

:root {
  --background: light-dark(#fcfaf5, #171614);
  --ink: light-dark(#1d1b18, #ece7dc);
  --quiet: light-dark(#6b655b, #a39c8f);
  --hairline: light-dark(#847d71, #857f73);
  --rule: light-dark(#ddd7ca, #38352f);
  --alarm: light-dark(#b3301a, #ff8f78);
  --trial: light-dark(#1f5fa8, #86b9f5);
  --serif: "Iowan Old Style", "Palatino Linotype", Palatino, Georgia, "Liberation Serif", serif;
  --font-sans: "Helvetica Neue", "Segoe UI", Arial, sans-serif;
  --font-heading: var(--serif);
  --radius: 2px;
}

/* There the page's own background isn't painted, and the clearings behind names have to match. */
@media print, (forced-colors: active) {
  :root { --background: Canvas }
}

body { color: var(--ink) }

h2 {
  color: var(--quiet);
  font: 0.6875rem var(--font-sans);
  letter-spacing: 0.16em;
  text-transform: uppercase;
}

button { font-weight: 400; box-shadow: none }
button.link {
  color: var(--ink);
  font: 0.8125rem var(--font-sans);
  text-decoration: underline 1px var(--hairline);
  text-underline-offset: 0.3em;
  white-space: nowrap;
}
button.link:hover { text-decoration-color: var(--ink) }

/* The notes in the margin. Each entry is some words, with its control at the side. */
.notes { font: 1rem/1.4 var(--serif); overflow-wrap: anywhere }
.notes section { display: grid; gap: 0.6rem; padding-top: 0.9rem; border-top: 1px solid var(--rule) }
.notes p { margin: 0 }
.notes ul { display: grid; gap: 0.6rem; margin: 0; padding: 0; list-style: none }
.notes :is(li, .entry) { display: grid; grid-template-columns: 1fr auto; gap: 0 1rem; align-items: baseline; margin: 0 }
.notes .detail { grid-column: 1 / -1; color: var(--quiet); font-size: 0.9375rem }

/* In a wide margin an entry takes one line, so entries can be closer. */
@container (min-width: 26rem) {
  .notes section { padding-top: 0.75rem }
  .notes :is(section, ul) { gap: 0.4rem }
}

@media print {
  .page button { display: none }

  /* Where grids within grids run over a page's end, Chromium can print one row on top of another. */
  .notes :is(.lists, section, ul) { display: block }
  .notes section { margin-bottom: 0.9rem }
  .notes :is(section, ul) > * + * { padding-top: 0.4rem }
  .notes li { break-inside: avoid }
}
