@import "stet/look";

@palette { color: #17698a; gray: warm }

:root {
  --font-heading: "Iowan Old Style", "Palatino Linotype", Palatino, Georgia, "Liberation Serif", serif;
  --font-size: 1rem;
  --radius: 10px;
  --background: light-dark(#faf6ec, #171614);
  --paper: light-dark(#fffefb, #22201d);
  --water: light-dark(#2389b3, #5bb8de);
  --drought: light-dark(#b0460f, #f39a5e);
}

h2, h3 { font-family: var(--font-heading) }

@media print {
  :root { --background: #fff }
  .screen-only, details:not([open]) { display: none !important }
}
