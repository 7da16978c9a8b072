.toolbar { display: flex; align-items: center; gap: 0.25rem }
.segmented { margin-right: 0.75rem }
.icon[aria-pressed="true"] { background: var(--paper); box-shadow: 0 0 0 1px var(--rule) }

@media (max-width: 44rem) {
  .toolbar { width: 100% }
  .segmented { margin-right: auto }
}
