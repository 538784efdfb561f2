.patch, .handful { display: block; width: 100%; height: auto; margin-bottom: .3rem; border-radius: 6px }
.crack { fill: none; stroke: #2d180866; stroke-width: 1.6; stroke-linecap: round; stroke-linejoin: round }

.fingers { stroke: #ebc29d; stroke-width: 14; stroke-linecap: round }
.palm { fill: #ebc29d }
.ball > :is(circle, ellipse, path:not(.crack, .stain, .shine)) { stroke: #2d180855; stroke-width: .6 }
.stain { stroke-width: 7; stroke-linecap: round; opacity: .5 }
.shine { fill: none; stroke: #fff; stroke-width: 2.5; stroke-linecap: round }

/* Soil darkens as it gets wetter. */
.feel-damp .ball { filter: brightness(.88) }
.feel-moist .ball { filter: brightness(.74) }
.feel-wet .ball { filter: brightness(.58) }
