.tools { display: flex; flex-wrap: wrap; gap: 0 1.4rem }

.tools button {
  padding: 0.5rem 0;
  border: 0;
  border-bottom: 1px solid transparent;
  border-radius: 0;
  color: var(--quiet);
  background: none;
  font: 0.875rem var(--font-sans);
}
.tools button:hover { color: var(--ink) }
.tools button[aria-pressed=true] { border-color: currentColor; color: var(--ink) }
.tools .trial-tool[aria-pressed=true] { color: var(--trial) }

.hint { font: italic 1.0625rem var(--serif) }
.hint button { margin-left: 1rem }
.legend { display: flex; flex-wrap: wrap; gap: 0 1.25rem; color: var(--quiet); font: 0.9375rem var(--serif) }
.legend b { font-weight: 700 }
.pale { opacity: 0.5 }

@media (max-width: 32rem) {
  .tools { justify-content: space-between; gap: 0 0.4rem; margin-top: 0.6rem }
  .tools button { padding-block: 0.7rem; font-size: 0.8125rem }
}
