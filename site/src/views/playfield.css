.frame {
  box-sizing: content-box;
  margin-inline: auto;
  padding: clamp(5px, 1vw, 12px);
  border-radius: 26px;
  background:
    repeating-linear-gradient(93deg, transparent 0 7px, rgb(60 30 5 / 0.1) 7px 8px),
    linear-gradient(140deg, #bd8650, #7d4f27);
  box-shadow: inset 0 1px 0 rgb(255 255 255 / 0.4), 0 18px 36px -14px rgb(40 20 0 / 0.6);
}

.field {
  position: relative;
  border-radius: 18px;
  background: radial-gradient(120% 90% at 50% 15%, #22594f, var(--felt));
  box-shadow: inset 0 2px 12px rgb(0 0 0 / 0.55);
  user-select: none;
  /* A finger draws a seesaw by moving sideways, and still scrolls the page by moving up or down. */
  touch-action: pan-y pinch-zoom;
}

svg { display: block; width: 100%; }

#follower, #landing { position: absolute; width: 100%; scroll-margin-block: 4rem; pointer-events: none; }

@media (width < 48rem) {
  #follower, #landing { scroll-margin-bottom: 1rem; }
}

/* The board is a picture, so it keeps its own colors, on a darker felt. */
@media (forced-colors: active) {
  .frame { forced-color-adjust: none; }
  .field { background: #081c19; }
}
