.verdict h2 { font-size: clamp(1.6rem, 4vw, 2.4rem); line-height: 1.15; outline: none; scroll-margin-top: 100vh }
.verdict p { overflow-wrap: anywhere; max-width: 58rem; margin-top: .4rem; font-size: 1.05rem }
.verdict.bad h2 { color: var(--drought) }

.spread { display: grid; grid-template-columns: var(--outcome-columns); gap: 1.5rem 2rem; align-items: start }
.column { display: grid; grid-template-columns: minmax(0, 1fr); gap: .75rem }
