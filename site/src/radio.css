.choices { display: flex; flex-wrap: wrap; gap: 0.5rem 1.25rem }
.trial-name { color: var(--trial) }
small { display: block; color: var(--quiet); font: 0.75rem var(--font-sans) }
