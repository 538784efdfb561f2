.sharing { display: flex; flex-wrap: wrap; gap: .5rem }
.sharing button { flex: auto }
