.date { max-width: 15rem; font-weight: 600 }
.date input { font-weight: 400 }

.rains { display: grid; grid-template-columns: minmax(0, 1fr); gap: .75rem; justify-items: start; outline: none }
.rain { display: grid; grid-template-columns: minmax(0, 5fr) minmax(0, 3fr) 2.5rem; gap: .3rem .5rem; width: 100%; max-width: 26rem }
.rain small { grid-column: 1 / -1 }

.weather { font-size: 1.7rem; line-height: 1; color: #c58a12 }
.weather-cool { color: var(--water) }
.weather-hot { color: var(--drought) }
