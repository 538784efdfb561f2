.scene { display: block; width: 100%; height: auto }
.sky, .sun, .cloud { transition: fill .5s, opacity .5s }
.sky { fill: #d5ebf2 }
.sun { fill: #f8cf56 }
.cloud { fill: #fff }
.hills { fill: #5d7f8c; opacity: .2 }

.sky-cool .sky { fill: #d2dbe1 }
.sky-hot .sky { fill: #fbdfb5 }
.sky-hot .sun { fill: #f58f2e }
.sky-cool .sun, .sky-warm .cloud, .sky-hot .cloud { opacity: 0 }

.roots { fill: none; stroke: #fff6df; stroke-width: 1.3; stroke-linecap: round }
.drop { fill: #6fd0f7; stroke: #17698a; stroke-width: .5 }
