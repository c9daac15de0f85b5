.cookbook {
  --row: 3rem;
  position: relative;
  grid-area: book;
  padding: 0.9rem 0.8rem 0.7rem;
  border-left: 0.7rem solid var(--ketchup);
  border-radius: 4px 12px 12px 4px;
  box-shadow: inset 0.7rem 0 0.7rem -0.6rem #47302a55, 3px 3px 0 #e3d2b6, 6px 6px 0 var(--ketchup), 0 0.6rem 1.2rem #0006;
}

.packed { --row: clamp(2.2rem, 5.2dvh, 3rem); }
h2 { padding-inline: 0.4rem; font: 700 1.15rem / 1.3 var(--font-heading); }
.preface { padding-inline: 0.4rem; color: var(--faded-ink); font-size: 0.82rem; line-height: 1.3; }
ul { margin: 0; padding: 0; list-style: none; }
li { margin: 0; }
.recipes { margin-block: 0.5rem 0.6rem; }

.recipe {
  display: flex;
  align-items: center;
  height: var(--row);
  padding-inline: 0.4rem;
  border-bottom: 1px solid #eadcc3;
  transition: background-color 120ms;
}

.recipe b { flex: 1; padding-left: 0.5rem; font-size: 0.9rem; font-weight: 400; }
.wanted b { color: var(--ketchup); font-weight: 700; }
.wanted b::after { content: " ★" / ""; }
.marked { background: #ffe9a6; }
.plate { flex: none; width: calc(var(--row) - 0.3rem); }
.part { flex: none; width: min(2.2rem, var(--row) - 0.4rem); }
h3.eyebrow { padding-inline: 0.4rem; }
.stock { display: flex; gap: 0.2rem; padding-inline: 0.2rem; }
.stock li { flex: 0 1 1.9rem; font-size: 0.85rem; font-weight: 700; text-align: center; }

/* All twelve recipes fit a small phone either way up, and Close stays in view if the rest scrolls. */
dialog.held-open { --row: clamp(2rem, 5.2dvh, 3rem); width: 46rem; max-height: calc(100dvh - 1rem); padding: 0 0.6rem 0.5rem; }
dialog.paper.held-open[open] { gap: 0; }
.held-open header { position: sticky; top: 0; display: flex; align-items: center; justify-content: space-between; padding-block: 0.4rem 0.1rem; background: var(--paper); }
dialog.paper.held-open h2 { font-size: 1.15rem; }
.held-open .recipes { columns: 15rem; }
.held-open .recipe { break-inside: avoid; }
