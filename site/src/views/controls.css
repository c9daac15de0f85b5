.controls { grid-area: controls; display: flex; gap: 0.5rem; container-type: inline-size; }
.main { flex: 1; }

@container (width < 38rem) {
  .key:not(.main) { padding-inline: 0.6rem; }
}

@container (width < 34rem) {
  .key:not(.main) { flex-direction: column; gap: 0; padding: 0.2rem 0.6rem; font-size: 0.75rem; }
}

@container (width < 25rem) {
  .key:not(.main) { min-width: 2.7rem; padding-inline: 0.35rem; }
  .key.main { padding-inline: 0.35rem; font-size: 0.9rem; }
}

@container (width < 21rem) {
  .key:not(.main) { min-width: 0; padding-inline: 0.2rem; font-size: 0.7rem; }
  .key.main { padding-inline: 0.2rem; line-height: 1.1; white-space: normal; }
}

/* The buttons lie on the kitchen's floor, which spreads to the edges of the window. */
@variant wide {
  .controls {
    border-image: linear-gradient(#0b262c 0.6rem, #123138 0, #0c2227 12rem) fill 0 / 0 / 3rem 100vw 100vh;
  }
}
