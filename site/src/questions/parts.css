.question { display: flex; flex-direction: column; gap: 1.4rem; max-width: none; min-width: 0 }
h2 { font-size: 1.75rem; line-height: 1.15; outline: none; scroll-margin-top: 100vh }
hgroup p { margin-top: .4rem; color: var(--muted-foreground) }
footer { display: flex; gap: .5rem }
footer .primary { margin-inline-start: auto; min-height: 2.75rem; padding-inline: 1.4rem }

fieldset { display: block; border: 0; padding: 0; min-width: 0 }
legend { padding: 0; margin-bottom: .5rem; font-weight: 600 }
.choices { display: grid; grid-template-columns: repeat(4, 1fr); gap: .6rem }

.choice {
  position: relative;
  display: flex;
  flex-direction: column;
  align-items: stretch;
  gap: .3rem;
  width: auto;
  padding: .75rem;
  border: 1px solid var(--border);
  border-radius: var(--radius);
  background: var(--paper);
  line-height: 1.25;
  transition: box-shadow .15s, background .15s;
}
.choice:not(:has(small)) { text-align: center }
.choice:hover { border-color: var(--primary) }
.choice:has(:checked) {
  border-color: var(--primary);
  box-shadow: 0 0 0 2px var(--primary);
  background: color-mix(in srgb, var(--water) 10%, var(--paper));
}
.choice:has(:disabled) { border-style: dashed; border-color: var(--border); color: var(--muted-foreground); background: none }
.choice:has(:focus-visible) { outline: 2px solid var(--foreground); outline-offset: 3px }
.choice input { position: absolute; inset: 0; z-index: 1; width: 100%; height: 100%; margin: 0; opacity: 0; cursor: pointer }
.choice input:disabled { cursor: not-allowed }
.choice small { overflow-wrap: anywhere; color: var(--muted-foreground); font-weight: 400; line-height: 1.35 }

.measure { display: grid; gap: .35rem; align-content: start }
.measure .input span { white-space: nowrap }

@media (max-width: 40rem) {
  .choices { grid-template-columns: 1fr 1fr }
  h2 { font-size: 1.45rem }
}
