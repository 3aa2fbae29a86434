.short, .short p.detail { color: var(--alarm) }
.caveat { grid-column: 1 / -1; font-size: 0.9375rem }

.quota { display: flex; align-items: baseline; margin-right: -0.5rem; color: var(--quiet); font: 0.8125rem var(--font-sans) }
output { min-width: 1.1rem; color: var(--ink); font: 1.125rem var(--serif); text-align: center }
button { width: 1.75rem; height: 1.75rem; color: var(--ink); font-size: 1rem; text-align: center }
button:first-of-type { margin-left: 0.25rem }
button:hover:enabled { background: var(--rule) }
button:disabled { opacity: 0.3 }
