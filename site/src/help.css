.help { width: 42rem; max-width: calc(100vw - 2rem) }
p { color: var(--ink); font: 1rem/1.4 var(--serif) }
b { font-weight: 700 }
h2 { outline: none }
.keys { display: grid; grid-template-columns: repeat(auto-fit, minmax(11rem, 1fr)); gap: 0 1.5rem }
