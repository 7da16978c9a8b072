h2 { outline: none }
.help { width: min(44rem, 100vw - 2rem); max-width: none }
