.stars { display: inline-flex; gap: 0.12em; color: #5f86aa; }
.stars span { display: flex; }
.stars :global(svg) { width: 1em; height: 1em; }
.won { color: #ffd45e; }
.won :global(svg) { fill: currentColor; }
