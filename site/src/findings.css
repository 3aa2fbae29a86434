/* It keeps room for three lines, so that the notes below it stay put. */
.headline { min-height: 3lh; font-size: 1.7rem; line-height: 1.18; text-wrap: pretty }
.headline.short { color: var(--alarm) }

#weak-relays .part { font-weight: 700 }
details { margin: 0; padding: 0; border: 0 }
summary { padding: 0; color: var(--quiet); font: 0.8125rem var(--font-sans) }
details[open] summary { margin-bottom: 0.6rem }

/* Nothing can be unfolded on paper. */
@media print {
  details::details-content { height: auto; content-visibility: visible; transition: none }
  summary { margin-bottom: 0.6rem }
}
