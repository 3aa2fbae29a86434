.short, .short p.detail { color: var(--alarm) }

/* An area's count goes beside its name if there's room, and otherwise below. */
#areas li { display: flow-root }
.area-name { margin-right: 0.75rem; line-height: 1.75rem }
.detail { display: inline-block }
.caveat { font-size: 0.9375rem }

.quota { float: right; display: flex; align-items: baseline; margin-right: -0.5rem; color: var(--quiet); font: 0.8125rem/1.75rem var(--font-sans) }
output { min-width: 1.1rem; color: var(--ink); font: 1.125rem var(--serif); text-align: center }
button { width: 1.75rem; height: 1.75rem; color: var(--ink); font-size: 1rem; text-align: center }
button:first-of-type { margin-left: 0.25rem }
button:hover:enabled { background: var(--rule) }
button:disabled { opacity: 0.3 }
