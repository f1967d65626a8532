.text { --code-max-height: 50vh; min-width: 0 }
