.popup { width: 36rem; max-width: calc(100vw - 1.5rem); background: var(--sheet); }
.broad { width: 56rem; }
.contents { display: grid; gap: 0.75rem; }
header { display: flex; align-items: center; justify-content: space-between; }
h2 { font-size: 1.6rem; }
