.buttons { display: flex; gap: 0.5rem; }
.buttons > * { min-height: 2.9rem; }
.go { flex: 1; font-size: 1.2rem; font-weight: 700; }

.verdict { display: grid; gap: 0.3rem; }
h2 { font-size: 1.4rem; }
p { font-size: 0.9rem; }
.defeated { color: var(--bad); font-variant-numeric: lining-nums; }
.passed { color: var(--good); }

.prize { display: flex; flex-wrap: wrap; align-items: center; gap: 0.4rem; }
.prize p { width: 100%; }
.prize button { flex: 1; background: var(--gold); color: #2b1d00; font-weight: 600; }
.medal { display: flex; font-size: 1.2rem; }

@media (prefers-reduced-motion: no-preference) {
  .medal { animation: award 600ms cubic-bezier(0.3, 1.9, 0.5, 1); }
}

@keyframes award { from { scale: 0; rotate: -20deg; } }

/* On a phone, Go and its verdict stay at the bottom of the screen. */
@media (width < 48rem) {
  .launch.sheet {
    position: fixed;
    inset: auto 0 0;
    z-index: 3;
    gap: 0.4rem;
    padding: 0.6rem 0.75rem;
    border-radius: 14px 14px 0 0;
    box-shadow: 0 -4px 20px rgb(0 0 0 / 0.2);
  }

  .buttons, .prize p { order: 1; }
  h2 { font-size: 1.05rem; }
}
