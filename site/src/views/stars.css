.stars { display: flex; justify-content: center; color: #cdbba0; }
.stars :global(svg) { display: block; width: 1em; height: 1em; }
.earned { color: #a8650c; }
.earned :global(svg) { fill: var(--butter); }
