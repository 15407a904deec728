nav { display: flex; align-items: center; margin-bottom: -0.6rem; }

.place {
  margin-right: auto;
  color: var(--muted-foreground);
  font-size: 0.75rem;
  font-weight: 600;
  letter-spacing: 0.08em;
  text-transform: uppercase;
}

h2 { font-size: clamp(1.6rem, 3vw, 2.2rem); line-height: 1.1; outline: none; }
p { max-width: 44rem; line-height: 1.55; }

.tags { display: flex; flex-wrap: wrap; gap: 0.35rem; margin: 0; padding: 0; list-style: none; }
.tags li { margin: 0; padding: 0.1rem 0.6rem; border-radius: 99px; background: var(--rule); font-size: 0.8rem; }
.tags .jam { background: var(--plum); color: white; }

.aims { display: grid; gap: 0.75rem; }
.peek { justify-self: start; font-size: 0.85rem; }

@media (48rem <= width < 72rem) {
  .brief { grid-template-columns: 1fr 19rem; align-items: start; column-gap: 2rem; }
  .aims { grid-area: 1 / 2 / span 4; }
}
