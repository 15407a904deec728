.marble text { fill: #17130d; font: 700 16px var(--font-sans); text-anchor: middle; }
.shadow { fill: rgb(0 0 0 / 0.35); }
.halo { fill: none; }
.astray .halo { fill: rgb(255 90 75 / 0.3); stroke: #ff7566; stroke-width: 2.5; stroke-dasharray: 6 3; }

.trail { fill: none; stroke-width: 2.5; stroke-opacity: 0.55; }
.trail.astray { stroke-width: 3.5; stroke-opacity: 1; }
.trail text { fill: #cfe3dc; stroke: none; font: 700 13px var(--font-sans); text-anchor: middle; }
.trail path { animation: appear 400ms; }

@keyframes appear { from { opacity: 0; } }
