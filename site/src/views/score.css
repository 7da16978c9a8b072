.score { display: block; width: 100%; overflow: visible }
.barlines { fill: currentColor }
