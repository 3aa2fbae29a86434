.page { display: grid; grid-template-columns: minmax(0, 1fr) 24rem; height: 100dvh }

main { display: grid; grid-template: auto auto minmax(0, 1fr) auto / minmax(0, 1fr); min-height: 0; padding: 1.25rem 2rem 0 }
header, .commands { display: flex; flex-wrap: wrap; align-items: baseline; justify-content: space-between; gap: 0.4rem 1.25rem }
.unreadable { color: var(--alarm) }
h1 { font: 1.25rem var(--serif); letter-spacing: 0 }

/* Its height is fixed, so that the sheet doesn't shift under the pointer when it changes. */
footer {
  display: grid;
  align-content: safe center;
  gap: 0.4rem;
  height: 5.75rem;
  border-top: 1px solid var(--rule);
  overflow-y: auto;
}

aside {
  display: grid;
  align-content: start;
  gap: 1.4rem;
  padding: 1.5rem 2rem 2rem;
  border-left: 1px solid var(--rule);
  overflow-y: auto;
}

.page, aside, footer { outline: none }

/* On a phone or on paper, the notes go below the sheet. */
@media (max-width: 60rem), print {
  .page { display: block; height: auto }
  main { grid-template-rows: auto auto min(max(70vw, 52svh), 85svh) auto; padding: 1rem 1rem 0 }
  footer { height: auto; min-height: 5.75rem; padding-block: 0.6rem }
  aside { margin-inline: 1rem; padding-inline: 0; border-top: 1px solid var(--rule); border-left: 0; overflow: visible }
}

@media print {
  main { grid-template-rows: auto auto 12cm }
  .commands, footer { display: none }
}
