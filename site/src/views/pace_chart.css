section.pace-chart { flex-flow: row wrap; gap: 1rem 2.5rem }
.words { flex: 1 1 15rem; display: grid; justify-items: start; gap: 0.4rem }
h2 { margin: 0; font-size: 1.3rem }
p { margin: 0 }

.plot { flex: 3 1 18rem; position: relative; min-height: 7rem; border-bottom: 1px solid var(--staff) }
.limit { position: absolute; inset: auto 0 50%; border-bottom: 1px dashed var(--staff); color: var(--muted-foreground); font-size: 0.75rem }
ol { position: absolute; inset: 0 0 0 2.25rem; display: flex; align-items: end; gap: 1%; margin: 0; padding: 0; list-style: none }
li { flex: 0 1 3.2%; min-height: 2px; margin: 0; background: #d6ac58; border-radius: 3px 3px 0 0 }
.quick { background: var(--right) }
