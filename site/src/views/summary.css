.findings { margin: 0; padding: 0; list-style: none }
.findings li { color: var(--trap); font-weight: 600 }
.findings li::before { content: "● " / "" }
.widened { color: var(--right); font-weight: 600 }
.pace, .next { color: var(--muted-foreground) }
