.log { grid-area: log; z-index: 1; min-width: 0; border-radius: var(--radius); overflow: hidden; }

ol {
  position: relative;
  display: flex;
  gap: 0.15rem;
  margin: 0;
  padding: 0.3rem;
  overflow-x: auto;
  list-style: none;
  scrollbar-width: thin;
}

li { flex: none; margin: 0; }

.entry {
  position: relative;
  display: grid;
  justify-items: center;
  gap: 0;
  width: 2.9rem;
  padding: 0.1rem 0 0;
  border: 2px solid transparent;
  border-radius: 0.6rem;
  color: var(--ink);
  font-size: 0.75rem;
  font-weight: 700;
  line-height: 1.25;
  touch-action: manipulation;
  transition: none;
}

.entry:hover { border-color: var(--coral); }
.entry:focus-visible { outline: 3px solid #6aa7ff; outline-offset: 0; }
.entry[aria-current] { border-color: var(--ink); background: var(--butter); }
.sketch { display: grid; place-items: center; width: 2rem; height: 2rem; }
.sketch :global(svg:not(.picture)) { width: 1.5rem; height: 1.5rem; }
.faded { color: var(--faded-ink); font-weight: 400; }
.faded .sketch { opacity: 0.35; }

.cross { position: absolute; inset: 0 0 auto auto; padding: 0.1rem; border-radius: 50%; background: var(--ketchup); color: white; }
.cross :global(svg) { display: block; width: 0.85rem; height: 0.85rem; stroke-width: 4; }
