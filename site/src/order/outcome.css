.outcome { --outcome-columns: 23rem minmax(0, 1fr); display: flex; flex-direction: column; gap: 1.5rem; padding: 0 }

.doubt { display: flex; flex-flow: row wrap; justify-content: space-between; align-items: center; gap: .5rem }
.hindered { display: grid; gap: .25rem; overflow-wrap: anywhere }
.hindered p { margin: 0 }
.confidence, .confidence button { font-size: .9rem }
.earlier summary { color: var(--drought) }
.earlier button { width: 100%; margin-top: .4rem; white-space: normal }

@media (max-width: 58rem) {
  .outcome { --outcome-columns: minmax(0, 1fr) }
}
