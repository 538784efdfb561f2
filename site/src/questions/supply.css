.fields { display: grid; grid-template-columns: repeat(2, minmax(0, 1fr)); gap: 1rem }
.put-back { grid-area: 2 / 1 / auto / -1 }
.alert { overflow-wrap: anywhere }
