.adder { padding: 0; border: 0 }
.text { --code-max-height: 50vh; min-width: 0 }
.text :global(textarea) { min-height: 8rem }
