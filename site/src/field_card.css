.field-card { overflow: hidden; border: 1px solid var(--border); border-radius: var(--radius); background: var(--paper) }
.findings { display: grid; gap: 1rem; padding: 1rem 1.25rem }

.facts { display: grid; grid-template-columns: 1fr; gap: .3rem; margin: 0; font-size: .9rem }
.facts div { display: flex; justify-content: space-between; gap: 1rem }
.facts dd { margin: 0; font-weight: 600; white-space: nowrap }

.gauge p { display: flex; flex-wrap: wrap; justify-content: space-between; align-items: baseline; gap: 0 .5rem; font-size: .85rem }
.gauge strong { font: 700 1.2rem var(--font-heading) }
.gauge small { color: var(--drought) }
.track { position: relative; height: 14px; margin-block: .6rem .3rem; border-radius: 7px; background: var(--border) }
.track span { position: absolute; inset-block: 0; transition: left .5s, width .5s }
.too-dry { border-radius: 7px 0 0 7px; background: #ee7a2c66 }
.could-be { border-radius: 7px; background: var(--water); opacity: .8 }
.track .needle { inset-block: -4px; width: 4px; border-radius: 2px; background: var(--foreground); translate: -50% }
