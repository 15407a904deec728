h3 { font-size: 1.15rem; }
.cards { display: grid; grid-template-columns: repeat(auto-fill, minmax(8.6rem, 1fr)); gap: 0.6rem; }

.level {
  display: grid;
  grid-template-columns: minmax(0, 1fr);
  gap: 0.25rem;
  padding: 0.4rem;
  border: 1px solid var(--rule);
  border-radius: 12px;
  background: var(--paper);
  text-align: start;
}

.level:hover, .level[aria-current="true"] { border-color: var(--star); box-shadow: 0 0 0 1px var(--star); }
.thumbnail { height: 5.2rem; }
.name { font-size: 0.85rem; font-weight: 600; }
.standing { display: flex; align-items: center; justify-content: space-between; height: 1.1rem; font-size: 0.8rem; }
