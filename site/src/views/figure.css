.figure { display: block; height: 7.25rem; max-width: 100%; overflow: visible }
text { fill: currentColor; font-size: 11px; text-anchor: middle }
