/* The type is set by the words' own classes, since their copies in a clearing have no parents. */
.name { fill: currentColor; font: 19px var(--serif) }
.caption { fill: var(--quiet); font: 11.5px var(--font-sans); letter-spacing: 0.03em }
.name.italic { font-style: italic }
.name.capitals { font-size: 17px; letter-spacing: 0.1em; text-transform: uppercase }
.name.bold { font-weight: 700; font-size: 21px }
.struck .name { text-decoration: line-through }

.area { color: var(--quiet) }
.name.spaced { font: 14px var(--font-sans); letter-spacing: 0.38em; text-transform: uppercase }
.caption.spaced { fill: currentColor; font: italic 16px var(--serif); translate: 0 3px }
.area.short { color: var(--alarm) }

.clearings { pointer-events: none }
.paper { flood-color: var(--background) }

.ring {
  fill: none;
  stroke: var(--trial);
  stroke-width: calc(1px / var(--zoom));
  vector-effect: non-scaling-stroke;
  pointer-events: none;
}

/* A target is the unseen shape that takes clicks. It only shows for the keyboard's focus. */
rect.target { fill: transparent }
g:focus-visible rect.target { stroke: var(--ink); stroke-width: 0.75; stroke-dasharray: 2 2 }
.ringed:focus-visible rect.target { stroke-width: 2 }
.selected .name, .link-start .name { text-decoration: underline; text-underline-offset: 2px }
.selected.struck .name, .link-start.struck .name { text-decoration: underline line-through }
:global(.with-trial) .link-start { color: var(--trial) }
