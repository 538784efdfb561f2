.date { max-width: 15rem; font-weight: 600 }
.date input { font-weight: 400 }

.rains { display: grid; gap: .75rem; justify-items: start; outline: none }
.rain { display: grid; grid-template-columns: minmax(0, 12rem) minmax(0, 8rem) max-content; gap: .3rem .5rem }
.rain small { grid-column: 1 / -1 }

.weather { font-size: 1.7rem; line-height: 1; color: #c58a12 }
.weather-cool { color: var(--water) }
.weather-hot { color: var(--drought) }
