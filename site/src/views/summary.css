div { display: grid; gap: 0.5rem; font-size: 0.85rem; }
dl { display: grid; grid-template-columns: auto 1fr; gap: 0.15rem 0.6rem; margin: 0; }
dt { color: inherit; font-weight: 700; }
dd { margin: 0; color: var(--muted-foreground); }

#pruning { gap: 0; }
header { display: flex; align-items: center; justify-content: space-between; }
.pruned { color: var(--good); font-weight: 700; }
