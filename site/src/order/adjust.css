.adjust { display: grid; grid-template-columns: var(--outcome-columns); gap: 1.5rem 2rem; align-items: start }

fieldset { display: grid; grid-template-columns: 3fr 2fr; gap: .6rem; min-width: 0; padding: 0; border: 0 }
legend { padding: 0; margin-bottom: .5rem; font-weight: 600 }
.link { grid-column: 1 / -1; justify-self: start }
