.farm { display: flex; flex-direction: column; gap: 1rem; width: 100%; max-width: 48rem; margin-inline: auto; padding: 0; overflow-wrap: anywhere }
h2 { font-size: 1.75rem; line-height: 1.15; outline: none; scroll-margin-top: 100vh }
.farm > * { margin-block: 0 }
.stats { grid-template-columns: repeat(3, minmax(0, 1fr)); gap: .75rem }
.stats dt { font-size: .9rem }
.stats dt + dd { font-size: clamp(1.25rem, 5.5vw, 2rem) }

/* The whole line opens its field. */
li { position: relative }
li button { font-weight: 700; text-align: start; white-space: normal; position: static }
li button::after { content: ""; position: absolute; inset: 0 }
li p { margin: .1rem 0 }
li small { display: block; white-space: normal }
li .warning { color: var(--drought); font-weight: 600 }
