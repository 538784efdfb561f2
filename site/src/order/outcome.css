.outcome { --outcome-columns: 23rem minmax(0, 1fr); display: flex; flex-direction: column; gap: 1.5rem; padding: 0 }

.verdict h2 { font-size: clamp(1.6rem, 4vw, 2.4rem); line-height: 1.15; outline: none; scroll-margin-top: 100vh }
.verdict p { overflow-wrap: anywhere; max-width: 58rem; margin-top: .4rem; font-size: 1.05rem }
.verdict.bad h2 { color: var(--drought) }

.doubt { display: flex; flex-flow: row wrap; justify-content: space-between; align-items: center; gap: .5rem }
.hindered { display: grid; gap: .25rem; overflow-wrap: anywhere }
.hindered p { margin: 0 }
.confidence, .confidence button { font-size: .9rem }
.spread { display: grid; grid-template-columns: var(--outcome-columns); gap: 1.5rem 2rem; align-items: start }
.column { display: grid; grid-template-columns: minmax(0, 1fr); gap: .75rem }
.earlier summary { color: var(--drought) }
.earlier button { width: 100%; margin-top: .4rem; white-space: normal }

@media (max-width: 58rem) {
  .outcome { --outcome-columns: minmax(0, 1fr) }
}
