h3 { margin: 0.4rem 0 -0.5rem; font-size: 1.15rem; }
