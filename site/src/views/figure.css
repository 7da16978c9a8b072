.figure { display: block; height: 8.75rem; min-width: 0; overflow: visible }
.barline { fill: currentColor }
text { fill: currentColor; font-size: 11px; text-anchor: middle }
