label { font-size: 0.85rem; }
.controls { display: flex; align-items: center; gap: 0.75rem; }
.controls input { flex: 1; min-width: 0; }

.account { display: grid; grid-template-columns: 2.6rem 1fr; gap: 0.15rem 0.5rem; margin: 0; font-size: 0.9rem; }
dt { color: var(--muted-foreground); font-weight: 400; }
dd { margin: 0; font-weight: 600; word-spacing: 0.2em; font-variant-numeric: tabular-nums; }
.jam { color: var(--jam); font-weight: 400; word-spacing: normal; }
.sorted { color: var(--good); }
.unsorted { color: var(--bad); }

.room-for-jam::after { content: "\a0"; }
.out { display: grid; }
.out > span, .out::after { grid-area: 1 / 1; }
.out::after { content: attr(data-longest); visibility: hidden; }
