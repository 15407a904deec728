.masthead {
  display: flex;
  align-items: center;
  gap: clamp(0px, 0.5vw, 0.4rem);
  margin-bottom: 1.25rem;
  padding-block: 0.75rem;
  border-bottom: 1px solid var(--rule);
}

.masthead h1 { margin: 0 auto 0 0; font-size: clamp(1rem, 3.6vw, 1.5rem); line-height: 1.1; }
.masthead em { font-weight: 400; }

.total { display: flex; align-items: center; gap: 0.3rem; font-weight: 600; white-space: nowrap; }
.gold { color: var(--star); fill: var(--gold); }
