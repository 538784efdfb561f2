/* The slip is yellow paper in dark mode too. */
.slip {
  --faint-ink: #6b5c35;
  position: relative;
  border-top: 6px solid #17698a;
  border-radius: 4px;
  color: #2a2414;
  background: #fdf2c4;
  box-shadow: 0 1px 2px #0003, 0 12px 24px -14px #4a350a99;
  break-inside: avoid;
}
header, dl { margin: 0; padding: 1rem 1.25rem }
header { padding-bottom: 0 }
h3 { font: 700 .8rem var(--font-sans); letter-spacing: .14em; text-transform: uppercase; color: #17698a }
header p { margin: .2rem 0 0; overflow-wrap: anywhere }
dt { font-size: .85rem; font-weight: 400; color: var(--faint-ink) }
dd { margin: 0 }

.request { display: grid; grid-template-columns: 1fr 1fr; gap: .7rem }
.request div:first-child { grid-column: 1 / -1 }
.request dd { font: 700 1.6rem / 1.15 var(--font-heading) }

.stub { display: grid; grid-template-columns: 1fr; gap: .3rem; border-top: 2px dashed #c6b36f }
.stub div { display: flex; justify-content: space-between; align-items: baseline; gap: .5rem }
.stub dd { font-size: .9rem; text-align: end }
