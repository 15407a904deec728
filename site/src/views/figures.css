text { fill: white; font: 700 19px var(--font-sans); text-anchor: middle; dominant-baseline: central; }
.backing { fill: var(--deep-felt); }
.preview .backing { stroke: var(--maple); stroke-width: 3; }
.sticky rect { fill: var(--plum); }

.goal rect { fill: var(--felt); stroke: var(--chalk); }
.goal text { font-weight: 400; }
.goal.met rect { fill: #9be3c4; stroke: none; }
.goal.met text { fill: var(--deep-felt); }

.idle rect { fill: var(--deep-felt); stroke: var(--chalk); stroke-width: 1.5; stroke-dasharray: 5 4; }
.idle text { fill: #cfe3dc; font-weight: 400; }
.spare rect { fill: #9be3c4; }
.spare text { fill: var(--deep-felt); }
.weak rect { fill: #ffd9f7; stroke: #c42fa6; stroke-width: 2; }
.weak text { fill: #5c0f4e; }

.key { margin-bottom: 0.5rem; font-size: min(0.85rem, 3.3vw); text-align: center; }
.key b { padding: 0.1rem 0.35rem; border-radius: 5px; background: var(--deep-felt); color: white; }
.key b.jam { background: var(--plum); }

/* The key has to match the counts on the board. */
@media (forced-colors: active) {
  .key b { forced-color-adjust: none; }
}
