/* --unit comes from the fridge, in fridge_view.css. */
.dashboard {
  position: absolute;
  inset: 2.2% 9% auto;
  display: grid;
  grid-template-columns: 1fr auto 1fr;
  align-items: center;
}

.gauge {
  display: flex;
  align-items: center;
  gap: 0.5em;
  justify-self: start;
  padding: 0 0.9em;
  border: calc(3 * var(--unit)) solid #ffd9c9;
  border-radius: 2em;
  background: var(--ink);
  color: var(--paper);
  font-size: calc(18 * var(--unit));
  line-height: calc(40 * var(--unit));
}

.gauge:last-child { justify-self: end; }
.gauge b { color: var(--butter); font-size: 1.5em; }

.make {
  display: block;
  color: #fff4ea;
  font: italic 700 calc(28 * var(--unit)) var(--font-heading);
  text-shadow: 0 calc(2 * var(--unit)) 0 #a63f2d;
}

/* This hangs over the dashboard's edges, so that the gauges stay where they are. */
.hint-used {
  margin-block: calc(-12 * var(--unit));
  padding: calc(2 * var(--unit)) 0.7em;
  border: calc(3 * var(--unit)) solid var(--ink);
  border-radius: 0.6em;
  background: var(--paper);
  font-size: calc(28 * var(--unit));
  font-weight: 700;
  line-height: 1;
  text-align: center;
  white-space: nowrap;
}

.ceiling { display: flex; justify-content: center; gap: 0.3em; font-size: 0.8em; }
