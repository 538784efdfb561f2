.portrait { display: block; width: 100%; height: 4.5rem }

.plant { --leaf: #4d8f3f; fill: var(--leaf) }
.stem { stroke: var(--leaf) }
.boll { fill: #fff; stroke: #c9c2b2 }

.stage-early { --leaf: #7dbb4e }
.stage-late:not(.crop-alfalfa) { --leaf: #a39d42 }
:is(.stage-early, .stage-growing, .crop-orchard.stage-late) .fruit { display: none }
