section { outline: none }
.choices { display: flex; flex-wrap: wrap; gap: 0.5rem 1.25rem }
.trial-name { color: var(--trial) }
h3 { margin: 0.5rem 0 0.1rem; letter-spacing: 0 }
h3, small { display: block; color: var(--quiet); font: 0.75rem var(--font-sans) }
#suggestions li { grid-template-columns: 1fr auto auto }
#search { text-wrap: balance }

@container (min-width: 26rem) {
  .link-name { margin-right: 0.4rem }
  small { display: inline-block }
}
