h2 { outline: none }
.help { width: min(56rem, 100vw - 2rem); max-width: none }
