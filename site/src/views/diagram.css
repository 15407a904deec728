svg { display: block; width: 100%; padding: 0.5rem; border-radius: 8px; background: var(--felt); }
rect { fill: rgb(255 255 255 / 0.06); }
.lane { stroke: rgb(255 255 255 / 0.25); stroke-width: 5; }
.bridge { stroke: var(--maple); stroke-width: 8; }
circle { fill: var(--brass); }

@media (forced-colors: active) {
  svg { forced-color-adjust: none; }
  .lane { stroke: rgb(255 255 255 / 0.6); }
}
