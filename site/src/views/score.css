/* Each note sets its own --trap, so the latest wrong key's color needs another name. */
.score { --wrong-key: var(--trap); display: block; width: 100%; overflow: visible }
.score.grand { height: 100%; max-height: 26rem }
.barlines, .brace { fill: currentColor }
.cursor { fill: #e3b558; opacity: 0.3; transition: 0.15s ease-out; transition-property: x, y, width, height }

.clue { fill: var(--trap); opacity: 0.25 }
.clean { color: var(--right) }
.missed { color: var(--trap) }

text { fill: currentColor; text-anchor: middle }
.name { font-size: 10.5px; font-weight: 600 }
.time { font-size: 7px; fill: var(--muted-foreground) }

@media (max-width: 44rem) {
  .name { font-size: 13px }
  .time { font-size: 10px }
}

@media (prefers-reduced-motion: reduce) {
  .cursor { transition: none }
}
