.clefs { display: grid; grid-template-columns: repeat(auto-fit, minmax(min(20rem, 100%), 1fr)); gap: 1rem 2.5rem; margin-top: 0.75rem }
h3 { margin: 0; font-size: 1.05rem }
h3 small { margin-left: 0.4rem; color: var(--muted-foreground); font: 0.85rem var(--font-sans) }
.clefs > div { outline: none }
button { margin-bottom: 0.5rem }
.outlook, .opened { margin: 0 }
.opened { color: var(--right); font-weight: 600 }

svg { display: block; width: 100%; margin-block: 0.4rem; fill: currentColor }
text { font-size: 12px; text-anchor: middle }
.fluent { color: var(--right) }
.missed { color: var(--missed) }
g.closed { opacity: 0.28 }
rect.landmark { fill: #e3b558; opacity: 0.25 }

.legend {
  display: flex;
  flex-wrap: wrap;
  gap: 0.25rem 1.25rem;
  margin: 0.75rem 0 0;
  padding: 0.75rem 0 0;
  border-top: 1px solid var(--rule);
  font-size: 0.8rem;
  list-style: none;
}

.legend li { margin: 0 }
.legend li::before { content: "● " / "" }
.legend .closed { color: var(--muted-foreground) }
.legend .closed::before { content: "○ " / "" }
.legend .edge::before { content: "▲ " / "" }
.legend .landmark::before { content: "█ " / ""; color: #e3b55880 }
