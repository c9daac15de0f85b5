.masthead { display: grid; gap: 0.7rem; color: var(--paper); }
h1 { margin: 0; font: 700 1.9rem / 1.1 var(--font-heading); }
em { color: var(--butter); }
nav { display: flex; gap: 0.35rem; }

button {
  min-width: 2.4rem;
  min-height: 2.4rem;
  padding: 0 0.6rem;
  border: 1px solid #ffffff40;
  background: #0b262c80;
  color: var(--paper);
  font-size: 0.9rem;
  white-space: nowrap;
}

button:hover { background: #0b262c; }
button:focus-visible { outline: 3px solid #6aa7ff; }

@variant compact {
  .masthead { grid-area: masthead; grid-template-columns: 1fr auto; align-items: center; }
  h1 { font-size: clamp(1rem, 4vw, 1.7rem); }
}

@variant short {
  h1 { font-size: 1rem; }
}

@variant narrow {
  .caption { display: none; }
}

.recipes-button { display: none; }

@variant cookbook-below {
  .recipes-button { display: flex; flex-direction: column; gap: 0.1rem; padding: 0 0.3rem; font-size: 0.65rem; line-height: 1; }
  .recipes-button :global(svg) { width: 1rem; height: 1rem; }
  .masthead { container-type: inline-size; }

  @container (width < 21rem) {
    h1 { font-size: 0.78rem; }
  }
}
