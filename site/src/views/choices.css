p { margin: 0 }
.row { --gap: 0.5rem }
