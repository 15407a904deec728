button {
  all: unset;
  position: absolute;
  display: grid;
  place-items: center;
  translate: -50% -50%;
  border-radius: 99px;
  cursor: pointer;
  -webkit-tap-highlight-color: transparent;
}

button:focus-visible { outline: 2px solid white; outline-offset: -2px; }

.peg::before {
  content: "";
  height: 32%;
  aspect-ratio: 1;
  border-radius: 50%;
  background: radial-gradient(circle at 35% 30%, #f3dca0, #97701f);
  box-shadow: 0 2px 2px rgb(0 0 0 / 0.5);
  opacity: 0.75;
  transition: scale 120ms, box-shadow 120ms;
}

.peg[aria-pressed="true"]::before {
  scale: 1.6;
  opacity: 1;
  box-shadow: 0 0 0 4px rgb(255 225 150 / 0.35);
}

.pick { border-radius: 6px; }

.row-number { color: var(--chalk); font-size: 0.8rem; }
.row-number::before { content: attr(data-number); }
.row-number:disabled { opacity: 0.5; cursor: default; }

@media (hover: hover) {
  .peg:hover::before { scale: 1.6; opacity: 1; }
  .grip:hover, .pick:hover, .row-number:enabled:hover { background: rgb(255 255 255 / 0.14); }
  .row-number:enabled:hover::before { content: "+"; color: white; font-size: 1.1rem; }
}

@media (forced-colors: active) {
  .peg::before { height: 40%; background: var(--maple); opacity: 1; }
  .peg[aria-pressed="true"]::before { background: white; box-shadow: 0 0 0 2px black, 0 0 0 4px white; }
  .row-number { color: white; }
  .row-number:disabled { opacity: 0.7; }
}
