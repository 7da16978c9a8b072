.toolbar, .tools { display: flex; align-items: center; gap: 0.25rem }
.segmented { margin-right: 0.75rem }
.icon[aria-pressed="true"] { background: var(--paper); box-shadow: 0 0 0 1px var(--rule) }

@media (max-width: 44rem) {
  .toolbar { flex-wrap: wrap; width: 100% }
  .segmented button { padding-inline: 0.4rem; font-size: 0.85rem }
  .segmented { margin-right: auto }
}
