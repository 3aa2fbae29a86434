.choices { display: flex; flex-wrap: wrap; gap: 0.5rem 1.25rem }
.trial-name { color: var(--trial) }
