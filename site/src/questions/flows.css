.flows { display: grid; gap: .35rem }
.alert { overflow-wrap: anywhere }
