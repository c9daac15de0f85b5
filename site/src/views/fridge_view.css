/* --unit is one unit of the picture, which is 660 wide. */
.fridge {
  --unit: calc(100cqw / 660);
  container-type: inline-size;
  position: relative;
  z-index: 1;
  grid-area: fridge;
  aspect-ratio: 660 / 740;
  user-select: none;
}

.fridge > :global(svg) { display: block; width: 100%; }

.dashboard {
  position: absolute;
  inset: 2.2% 9% auto;
  display: grid;
  grid-template-columns: 1fr auto 1fr;
  align-items: center;
}

.gauge {
  display: flex;
  align-items: center;
  gap: 0.5em;
  justify-self: start;
  padding: 0 0.9em;
  border: calc(3 * var(--unit)) solid #ffd9c9;
  border-radius: 2em;
  background: var(--ink);
  color: var(--paper);
  font-size: calc(18 * var(--unit));
  line-height: calc(40 * var(--unit));
}

.gauge:last-child { justify-self: end; }
.gauge b { color: var(--butter); font-size: 1.5em; }

.make {
  color: #fff4ea;
  font: italic 700 calc(28 * var(--unit)) var(--font-heading);
  text-shadow: 0 calc(2 * var(--unit)) 0 #a63f2d;
}

/* A thing falls later than it slides, so that it clears the edge of its shelf. */
.thing {
  position: absolute;
  left: calc(var(--x) * 100% / 660);
  top: calc((var(--y) - 92) * 100% / 740);
  display: block;
  width: calc(96 * var(--unit));
  height: calc(116 * var(--unit));
  min-height: 0;
  padding: 0;
  border-radius: calc(14 * var(--unit));
  background: none;
  cursor: default;
  touch-action: manipulation;
  transition: left 190ms ease-out, top 220ms cubic-bezier(0.6, 0, 0.9, 0.6) 70ms;
}

.figure { display: block; transform-origin: 50% 96%; transition: scale 200ms, translate 150ms; }
.lost .figure { scale: 0.68; }
.lost .name { visibility: hidden; }

.name {
  display: block;
  margin-top: calc(-4 * var(--unit));
  color: #38626b;
  font-size: calc(16 * var(--unit));
  font-weight: 400;
  line-height: calc(22 * var(--unit));
  text-align: center;
}

.dish { cursor: pointer; }
.dish .name { color: #1f4a8c; font-weight: 700; }

@media (hover: hover) {
  .dish:hover .figure { translate: 0 -5%; scale: 1.05; }
}

.drawer {
  position: absolute;
  inset: 87.5% 5.9% 6.9%;
  display: flex;
  align-items: center;
  padding-left: 1.2em;
  border: calc(3 * var(--unit)) solid #8ab9c0;
  border-radius: 0.2em 0.2em 1em 1em;
  background: #f2fcfc99;
  color: #38626b;
  font-size: calc(14 * var(--unit));
  letter-spacing: 0.14em;
  text-transform: uppercase;
  pointer-events: none;
}
