p { font-size: 0.85rem; }

.tiles { display: grid; grid-template-columns: repeat(var(--columns), 1fr); gap: 2px; }
.tiles.pictured { gap: 4px; }

.tile {
  all: unset;
  display: flex;
  align-items: center;
  justify-content: center;
  gap: 2px;
  height: 14px;
  border-radius: 99px;
  background: var(--good-tile);
  cursor: pointer;
}

/* A failure has square corners too, so that color isn't the only sign of one. */
.tile.unsorted { border-radius: 2px; background: #e5584b; }
.tile.jammed { border-radius: 2px; background: #c956b6; }
.tile:hover, .tile[aria-pressed="true"] { outline: 2px solid var(--foreground); }
.tile:focus-visible { z-index: 1; outline: 3px double var(--foreground); outline-offset: 1px; }
.pictured .tile { height: 24px; }

i { width: 7px; height: 7px; margin: 1px; border-radius: 50%; background: white; }
i.heavy { width: 9px; height: 9px; margin: 0; background: #1b2150; }

@media (prefers-reduced-motion: no-preference) {
  .tile { animation: sweep 200ms backwards; }
}

@keyframes sweep { from { background: var(--rule); } }

/* The tiles keep their hues, which the tally names, and differ in lightness and edge as well. */
@media (forced-colors: active) {
  .tiles { forced-color-adjust: none; }
  .tile { box-sizing: border-box; border: 1px solid CanvasText; background: #c9f0dd; }
  .tile.unsorted { background: #f0564a; }
  .tile.jammed { border: 1px dashed white; background: #550a4b; }
  .tile:hover, .tile[aria-pressed="true"], .tile:focus-visible { outline-color: Highlight; }
  i { box-shadow: 0 0 0 1px black; }
  i.heavy { background: black; box-shadow: 0 0 0 1px white; }
}
