/* A hairline stays a hairline, however far the sheet is zoomed. */
.hairline { color: var(--hairline) }
.ink { stroke: currentColor; stroke-width: calc(0.75px / var(--zoom)); vector-effect: non-scaling-stroke }
.hairline:is(.selected, .on-route) { color: var(--ink) }
.hairline:is(.selected, .on-route) .ink { stroke-width: calc(1.25px / var(--zoom)) }
.hairline.trial { color: var(--trial) }
.hairline.trial .ink { stroke-dasharray: 7 4; stroke-width: calc(1.25px / var(--zoom)) }
.hairline.struck .ink { stroke-dasharray: 1 5; stroke: var(--ink) }
.hairline:focus-visible .ink { stroke: var(--ink); stroke-width: calc(2px / var(--zoom)) }
.unfinished { pointer-events: none }
:global(.with-trial) .unfinished { stroke: var(--trial); stroke-dasharray: 7 4 }

/* A target is the unseen shape that takes clicks. Only Select and Strike out have a use for a link's. */
.target { stroke: transparent; stroke-width: 14 }
:global(svg:not(.with-select, .with-strike)) :is(.hairline, .grip) { pointer-events: none }

@media (hover: hover) {
  :global(:is(.with-select, .with-strike)) .hairline:hover .ink { stroke-width: calc(1.5px / var(--zoom)) }
}
