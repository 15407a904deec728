@import "stet/look";

@palette { color: #1c6b5a; gray: warm }

:root {
  --radius: 10px;
  --font-size: 15px;
  --font-heading: "Iowan Old Style", "Palatino Linotype", Palatino, Georgia, serif;
  --paper: #f6efe1;
  --sheet: #fffaf0;
  --rule: #e2d5bb;
  --felt: #143a35;
  --deep-felt: #0c2622;
  --chalk: #a9c9bf;
  --maple: #f0d5a3;
  --brass: #e2b04a;
  /* These two are fills, and stay the same in dark mode, unlike --star and --jam. */
  --gold: #f2bd45;
  --plum: #9c2a8c;
  --star: #c28400;
  --good: #1c7a5c;
  --good-tile: #8cc2ab;
  --bad: #c2362b;
  --jam: var(--plum);
}

@media (prefers-color-scheme: dark) {
  :root {
    --paper: #191714;
    --sheet: #24211c;
    --rule: #3b362d;
    --star: var(--gold);
    --good: #5fd0a6;
    --good-tile: #4b8873;
    --bad: #ff8a7d;
    --jam: #e88ad9;
  }
}

html, body { background: var(--paper); }
h1, h2, h3 { margin: 0; font-family: var(--font-heading); }
p { margin: 0; }

.game { max-width: 84rem; margin-inline: auto; padding: 0 clamp(0.6rem, 2vw, 2rem) 2rem; }

main {
  display: grid;
  grid-template: "brief bench results" / minmax(16rem, 1fr) minmax(0, 38rem) minmax(19rem, 1fr);
  align-items: start;
  gap: 1.25rem 2rem;
}

.brief { grid-area: brief; }
.bench { grid-area: bench; }
.results { grid-area: results; }
.brief, .results { position: sticky; top: 1rem; display: grid; gap: 0.75rem; }

/* The results stay put as the page scrolls, so in a short window they have to scroll by themselves. */
.results { max-height: calc(100vh - 2rem); overflow-y: auto; }

.sheet {
  display: grid;
  gap: 0.7rem;
  padding: 0.9rem 1rem;
  border: 1px solid var(--rule);
  border-radius: 14px;
  background: var(--sheet);
}

.sheet > header { display: flex; align-items: center; justify-content: space-between; }
.sheet h3 { font-size: 1rem; }

@media (width < 72rem) {
  main { grid-template: "brief brief" "bench results" / minmax(0, 1fr) 19rem; }
  .brief { position: static; }
}

@media (width < 48rem) {
  /* These keep the end of the page, and whatever is scrolled to, clear of the bar that Go is in. */
  .game { padding-bottom: 14rem; }
  html { scroll-padding-bottom: 14rem; }
  main { grid-template: "brief" "bench" "results" / minmax(0, 1fr); gap: 0.75rem; }
  .results { position: static; max-height: none; overflow-y: visible; }
}

@media (prefers-reduced-motion: no-preference) {
  html { scroll-behavior: smooth; }
}
