.band { fill: rgb(255 255 255 / 0.09); }
.band.odd { fill: rgb(255 255 255 / 0.015); }
.groove { stroke: rgb(0 12 10 / 0.22); stroke-width: 42; stroke-linecap: round; }
.lane-number { fill: var(--chalk); font-size: 11px; text-anchor: middle; }
.legend { fill: var(--chalk); font: italic 12px var(--font-heading); }

.stand { fill: #94683a; stroke: #94683a; stroke-width: 2; stroke-linejoin: round; }
.plank { fill: var(--maple); stroke: #3a2410; stroke-width: 1; }
.pan { fill: var(--brass); stroke: #3a2410; stroke-width: 1; stroke-linejoin: round; }
.pivot { fill: #3a2410; }
.glow { fill: rgb(255 225 150 / 0.3); stroke: var(--maple); stroke-width: 2; }

.outline { stroke: var(--maple); stroke-width: 12; stroke-linecap: round; opacity: 0.6; }
.outline.blocked { stroke: #ff6f61; opacity: 0.8; }

.stuck .plank, .stuck .pan { fill: #d9a3d0; }
.blob { fill: #c42fa6; stroke: #5c0f4e; }
.glint { fill: none; stroke: #ffd9f7; stroke-width: 2; stroke-linecap: round; }

@media (forced-colors: active) {
  .groove { stroke: rgb(255 255 255 / 0.1); }
  .blob { stroke: white; stroke-width: 2; }
}
