@import "stet/look";

@palette { color: #17698a; gray: warm }

:root {
  --font-heading: "Iowan Old Style", "Palatino Linotype", Palatino, Georgia, "Liberation Serif", serif;
  --font-size: 1rem;
  --radius: 10px;
  --background: light-dark(#faf6ec, #171614);
  --paper: light-dark(#fffefb, #22201d);
  --water: light-dark(#2389b3, #5bb8de);
  --drought: light-dark(#b0460f, #f39a5e);
}

h2, h3 { font-family: var(--font-heading) }

/* A mistyped answer closes the steps after it, so it has to stand out. */
.question :is(.input:has(:invalid, [aria-invalid=true]), [type=date]:invalid) { box-shadow: 0 0 0 3px var(--drought) }

@media print {
  :root { --background: #fff }
  .screen-only, details:not([open]) { display: none !important }
}
