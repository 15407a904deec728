@import "stet/look";

@palette { color: #1c6b5a; gray: warm }

:root {
  --radius: 10px;
  --font-heading: "Iowan Old Style", "Palatino Linotype", Palatino, Georgia, serif;
  --paper: light-dark(#f6efe1, #191714);
  --sheet: light-dark(#fffaf0, #24211c);
  --rule: light-dark(#e2d5bb, #3b362d);
  --felt: #143a35;
  --maple: #f0d5a3;
  --brass: #e2b04a;
  --star: light-dark(#c28400, #f2bd45);
  --good: light-dark(#1c7a5c, #5fd0a6);
  --bad: light-dark(#c2362b, #ff8a7d);
  --jam: light-dark(#9c2a8c, #e88ad9);
}

body { background: var(--paper); }

.game { max-width: 84rem; margin-inline: auto; padding: 0 clamp(0.6rem, 2vw, 2rem) 2rem; }

.masthead {
  display: flex;
  align-items: center;
  gap: 0.4rem;
  margin-bottom: 1.25rem;
  padding-block: 0.75rem;
  border-bottom: 1px solid var(--rule);
}

.masthead h1 { margin: 0 auto 0 0; font-size: clamp(1rem, 3.6vw, 1.5rem); line-height: 1.1; }
.masthead em { font-weight: 400; }

main {
  display: grid;
  grid-template: "brief bench verdict" / minmax(14rem, 1fr) minmax(0, 38rem) minmax(19rem, 1fr);
  align-items: start;
  gap: 1.25rem 2rem;
}

.brief { grid-area: brief; }
.bench { grid-area: bench; }
