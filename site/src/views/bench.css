.tools { display: flex; flex-wrap: wrap; align-items: center; justify-content: center; gap: 0.25rem; }
.tools label { gap: 0.35rem; padding-inline: 0.3rem; font-size: 0.93rem; }

@media (width < 30rem) {
  .tools { column-gap: 0; }
  .tools > button { gap: 0.2rem; padding-inline: 1.6vw; }
}

.hint {
  width: fit-content;
  margin: 0.1rem auto 0.5rem;
  padding: 0.15rem 0.6rem;
  border-radius: 99px;
  color: var(--muted-foreground);
  /* It keeps to one line, or the board would jump under the player's finger as it changed. */
  font-size: min(0.85rem, 3vw);
  white-space: nowrap;
}

/* A refusal, or news of another tab's change, stays in sight even far down a long board. */
.refused { position: sticky; top: 0.5rem; z-index: 2; background: #b02c22; color: white; }
