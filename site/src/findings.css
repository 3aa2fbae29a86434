/* It keeps room for three lines and a proviso, so that the notes below it stay put. */
.lead { flex: none; display: grid; align-content: start; gap: 0.3rem; min-height: 8.7rem }
.proviso { font-size: 0.9375rem; line-height: 1.25 }
.headline { font-size: 1.7rem; line-height: 1.18; text-wrap: pretty }
.headline.short { color: var(--alarm) }

/* In a wide margin, the same words take a line less. */
@container (min-width: 26rem) {
  .lead { min-height: 6.1rem }
}

#weak-relays .part { font-weight: 700 }
details { margin: 0; padding: 0; border: 0 }
summary { padding: 0; color: var(--quiet); font: 0.8125rem var(--font-sans) }

/* The list is outside its <details>, so that it's never folded on paper. */
@media screen {
  details:not([open]) + ul { display: none }
}
