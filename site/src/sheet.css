/* The zoom buttons get a strip below the sheet, where they can't hide a name. */
.desk { min-height: 0; margin-bottom: 2.25rem }
.desk :global(.zoomable-buttons) { top: calc(100% + 2px); bottom: auto }
.desk :global(button) { border: 0; color: var(--quiet); background: var(--background) }

svg {
  display: block;
  margin-inline: auto;
  touch-action: none;
  color: var(--ink);
  text-anchor: middle;
  user-select: none;
  -webkit-user-select: none;
}

.with-station, .with-relay, .with-area { cursor: crosshair }

/* These go for names and hairlines alike. */
svg :global(g) { transition: opacity 0.5s }
svg :global(:is([role=button], .target)) { outline: none; cursor: pointer }
svg :global(.faded) { opacity: 0.28 }
svg :global(.faded:is(:focus-visible, .selected, .link-start)) { opacity: 0.6 }

@media (prefers-reduced-motion) {
  svg :global(g) { transition: none }
}

/* Paper can't be panned, so it gets the whole sheet. The zoom is in inline styles. */
@media print {
  .desk { margin-bottom: 0 }
  svg { --zoom: 1 }
  .desk :global(div) { scale: none !important; translate: none !important; transition: none !important }
}
