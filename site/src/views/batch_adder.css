.adder { padding: 0; border: 0 }
.text { --code-max-height: 50vh; min-width: 0 }
