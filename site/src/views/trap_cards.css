.traps { display: grid; grid-template-columns: repeat(4, 1fr); gap: 1rem; margin-top: 0.5rem }
article.panel { gap: 0.45rem; padding: 0.9rem 1rem }
header, footer { display: flex; align-items: baseline; justify-content: space-between; gap: 0.5rem }
footer { margin-top: auto }
h2 { margin: 0; font-size: 1.1rem }
p, span { font-size: 0.82rem }
strong, span { color: var(--trap); text-align: end }
strong { white-space: nowrap }

.share { height: 5px; background: color-mix(in srgb, var(--trap) 18%, transparent); border-radius: 3px }
.share div { height: 100%; background: var(--trap); border-radius: inherit; transition: width 0.3s }

@media (max-width: 68rem) {
  .traps { grid-template-columns: 1fr 1fr }
}

@media (max-width: 34rem) {
  .traps { grid-template-columns: 1fr; gap: 0.5rem }
}
