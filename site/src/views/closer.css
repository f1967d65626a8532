.stack { --gap: 0.75rem }
h2, p { margin: 0 }
