/* In a wide window the sheet is only as large as its height allows, and the margin gets the rest.
   The sheet is 10 by 7, with 4rem of room beside it and 13.4rem of controls above and below.
   Those need 32rem, however low the window is. */
.page {
  --sheet-width: max(32rem, (100dvh - 13.4rem) * 10 / 7);
  display: grid;
  grid-template-columns: minmax(0, 1fr) clamp(24rem, 100vw - 4rem - var(--sheet-width), 31rem);
  height: 100dvh;
}

main { display: grid; grid-template: auto auto minmax(0, 1fr) auto / minmax(0, 1fr); min-height: 0; padding: 1.25rem 2rem 0 }
header, .commands { display: flex; flex-wrap: wrap; align-items: baseline; justify-content: space-between; gap: 0.4rem 1.25rem }
.unreadable { color: var(--alarm) }
h1 { font: 1.25rem var(--serif); letter-spacing: 0 }

/* Its height is fixed, so that the sheet doesn't shift under the pointer when it changes. */
footer {
  display: grid;
  align-content: safe center;
  gap: 0.4rem;
  height: 5.75rem;
  border-top: 1px solid var(--rule);
  overflow-y: auto;
}

aside {
  container-type: inline-size;
  display: flex;
  flex-direction: column;
  gap: 0.75rem;
  padding: 1.25rem 1.5rem 0;
  border-left: 1px solid var(--rule);
  overflow-y: auto;
}

/* These scroll by themselves, so the headline stays in view, unless it would take half the window. */
.lists {
  flex: 1 0 50%;
  display: grid;
  align-content: start;
  gap: 0.9rem;
  margin-inline: -1.5rem;
  padding: 0 1.5rem 1.5rem;
  overflow-y: auto;
}

.page, aside, .lists, footer { outline: none }

/* On a phone or on paper, the notes go below the sheet. */
@media (max-width: 60rem), print {
  .page { display: block; height: auto }
  main { grid-template-rows: auto auto min(max(70vw, 52svh), 85svh) auto; padding: 1rem 1rem 0 }
  footer { height: auto; min-height: 5.75rem; padding-block: 0.6rem }
  aside { margin-inline: 1rem; padding-inline: 0; border-top: 1px solid var(--rule); border-left: 0; overflow: visible }
  .lists { flex: none; margin-inline: 0; padding-inline: 0; overflow: visible }
}

@media print {
  main { grid-template-rows: auto auto 12cm }
  .commands, footer { display: none }
}
