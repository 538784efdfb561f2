.page { display: flex; flex-direction: column; gap: 1.75rem; max-width: 74rem; margin-inline: auto; padding: 1.5rem clamp(1rem, 3vw, 2rem) 3rem }

.masthead { display: flex; flex-wrap: wrap; align-items: center; gap: .5rem .9rem }
.masthead hgroup { flex: 1 }
.masthead h1 { font-size: 1.6rem; line-height: 1.1 }
.masthead p { margin: 0; color: var(--muted-foreground) }
.logo { display: grid; place-items: center; width: 1.9em; aspect-ratio: 1; border-radius: 50%; font-size: 1.6rem; color: var(--primary-foreground); background: var(--primary) }

.gates { display: flex; flex-wrap: nowrap; align-items: start; gap: 0; margin: 0; padding: 0; list-style: none }
.gates li { --channel: var(--border); position: relative; flex: 1; min-width: 0; margin: 0 }
.gates li.reached { --channel: var(--water) }
.gates li::before { content: ""; position: absolute; inset: 8px 0 auto; height: 6px; margin: 0; background: var(--channel); transition: background .5s }
.gates li:first-child::before { border-radius: 3px 0 0 3px }
.gates li:last-child::before { border-radius: 0 3px 3px 0 }
.gates button { position: relative; display: flex; flex-direction: column; align-items: center; gap: .25rem; width: 100%; font-size: .85rem; color: var(--muted-foreground); background: none; opacity: 1 }
.gates button::before { content: ""; box-sizing: border-box; width: 14px; height: 22px; border: 3px solid var(--channel); border-radius: 4px; background: var(--paper) }
.gates span { white-space: nowrap }
.gates button[aria-current] { color: var(--foreground); font-weight: 700 }
.gates button[aria-current]::before { border-color: var(--foreground); background: var(--foreground) }

.interview { display: grid; grid-template-columns: minmax(0, 3fr) minmax(0, 2fr); gap: 2.5rem; align-items: start; padding: 0 }
footer { font-size: .8rem }

@media (max-width: 58rem) {
  .interview { grid-template-columns: minmax(0, 1fr) }
}

@media (max-width: 40rem) {
  .page { gap: 1.1rem; padding-top: 1rem }
  .masthead h1, .logo { font-size: 1.1rem }
  .masthead p { display: none }
  .gates button:not([aria-current]) span { font-size: 0 }
}
