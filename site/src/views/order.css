.order { position: relative; display: grid; gap: 0.7rem; padding: 1.3rem 1.1rem 0.9rem; rotate: -1.2deg; }

/* A strip of tape holds the note to the wall. */
.order::before {
  content: "";
  position: absolute;
  inset: -0.6rem 35% auto;
  height: 1.3rem;
  background: #f3cf6ed9;
  rotate: 3deg;
}

hgroup { display: grid; gap: 0.2rem; }
h2 { font: 700 1.3rem / 1.2 var(--font-heading); }
.note { color: var(--ink); font-size: 0.95rem; line-height: 1.35; }
.best { display: flex; flex-wrap: wrap; align-items: center; gap: 0 0.3em; color: var(--ink); font-size: 0.85rem; font-weight: 700; }
.request { padding-top: 0.6rem; border-top: 2px dashed #e3d2b6; }
ul { display: flex; justify-content: center; gap: 0.5rem; margin: 0; padding: 0; list-style: none; }
.course { position: relative; flex: 0 1 5.5rem; margin: 0; font-size: 0.9rem; font-weight: 700; text-align: center; }

.tick {
  position: absolute;
  inset: 15% 0 auto auto;
  display: grid;
  padding: 0.25em;
  border-radius: 50%;
  background: #2f8746;
  color: white;
}

@variant compact {
  .order { grid-area: order; grid-template-columns: 1fr auto; align-items: center; padding: 0.7rem 0.8rem; rotate: none; }
  .order::before { content: none; }
  hgroup { grid-area: 1 / 1; }
  h2 { font-size: 1.05rem; }
  .note { font-size: 0.85rem; }
  .request { grid-area: 1 / 2; padding: 0; border: none; text-align: center; }
  ul { gap: 0.2rem; }
  .course { flex: none; width: 3.5rem; font-size: 0.72rem; }
}

@variant tiny {
  .order { gap: 0.3rem; min-height: 6.7rem; padding: 0.35rem 0.6rem; }
  hgroup { gap: 0; }
  h2 { font-size: 0.92rem; }
  .note, .best { font-size: 0.78rem; line-height: 1.2; }
  .course { width: 3.1rem; font-size: 0.68rem; }
}
