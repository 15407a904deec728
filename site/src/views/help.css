h3 { margin: 0.4rem 0 -0.5rem; font-size: 1.15rem; }
.example { display: grid; grid-template-columns: 7rem 1fr; align-items: center; gap: 0.75rem; }
