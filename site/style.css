@import "stet/look";

/* Ink on paper. Red is only for an area that's short, and blue for the trial link. */
@palette { color: #1f5fa8; gray: warm; buttons: ink }

:root {
  --background: light-dark(#fcfaf5, #171614);
  --ink: light-dark(#1d1b18, #ece7dc);
  --quiet: light-dark(#6b655b, #a39c8f);
  --hairline: light-dark(#847d71, #857f73);
  --rule: light-dark(#ddd7ca, #38352f);
  --alarm: light-dark(#b3301a, #ff8f78);
  --trial: light-dark(#1f5fa8, #86b9f5);
  --serif: "Iowan Old Style", "Palatino Linotype", Palatino, Georgia, "Liberation Serif", serif;
  --font-sans: "Helvetica Neue", "Segoe UI", Arial, sans-serif;
  --font-heading: var(--serif);
  --radius: 2px;
}

body { color: var(--ink) }
