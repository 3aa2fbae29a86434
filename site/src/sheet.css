svg {
  display: block;
  width: 100%;
  color: var(--ink);
  text-anchor: middle;
  user-select: none;
  -webkit-user-select: none;
}

g { transition: opacity 0.5s }
.faded { opacity: 0.28 }

.name { fill: currentColor; font: 19px var(--serif) }
.caption { fill: var(--quiet); font: 10.5px var(--font-sans); letter-spacing: 0.03em }
.station .name { font-style: italic }
.center .name { font-size: 17px; letter-spacing: 0.1em; text-transform: uppercase }
.weak .name { font-weight: 700; font-size: 21px }
.struck .name { text-decoration: line-through }

.area { color: var(--quiet) }
.area .name { font: 13px var(--font-sans); letter-spacing: 0.38em; text-transform: uppercase }
.area .caption { fill: currentColor; font: italic 14px var(--serif); translate: 0 3px }
.area.short { color: var(--alarm) }

.hairline { color: var(--hairline) }
.ink { stroke: currentColor; stroke-width: 0.75px; vector-effect: non-scaling-stroke }
.hairline.struck .ink { stroke-dasharray: 1 5; stroke: var(--ink) }

@media (prefers-reduced-motion) {
  g { transition: none }
}
