.goals { display: grid; gap: 0.45rem; margin: 0; padding: 0; list-style: none; }
.goals li, .best { display: flex; align-items: center; gap: 0.5rem; margin: 0; white-space: nowrap; }

.used { margin-left: auto; color: var(--muted-foreground); font-size: 0.85rem; }
.used.over { color: var(--bad); font-weight: 600; }

.best { padding-top: 0.5rem; border-top: 1px solid var(--rule); font-weight: 600; }
.best button { margin-left: auto; }

.stars { display: inline-flex; gap: 0.1em; }
.star { flex: none; color: var(--muted-foreground); opacity: 0.5; }
.star.won { color: var(--star); fill: var(--gold); opacity: 1; }
