.bracket {
  position: absolute;
  left: calc((var(--x) + 1) * var(--unit));
  top: calc((var(--y) - 104) * var(--unit));
  width: calc((var(--width) - 2) * var(--unit));
  height: calc(103 * var(--unit));
  border: calc(3 * var(--unit)) solid #ee8a22;
  border-bottom: none;
  border-radius: calc(20 * var(--unit)) calc(20 * var(--unit)) 0 0;
  background: linear-gradient(#ffd45e22, #ffb04a77);
}

.bracket.entering { animation: warm-up 250ms ease-out; }

.outcome {
  position: absolute;
  top: 0;
  left: 50%;
  display: flex;
  align-items: center;
  gap: 0.3em;
  padding: 0 0.7em;
  border: calc(3 * var(--unit)) solid #ee8a22;
  border-radius: 2em;
  background: var(--paper);
  font-size: calc(18 * var(--unit));
  line-height: 2;
  translate: -50% -66%;
}

.thumbnail { flex: none; width: 1.8em; margin-top: -0.2em; }
b { white-space: nowrap; }

/* Forced colors leave the fridge's wall pale, and the usual orange is too faint on it for them. */
@media (forced-colors: active) {
  .bracket { forced-color-adjust: none; border-color: var(--ink); border-width: calc(5 * var(--unit)); background: none; }
  .outcome { forced-color-adjust: auto; }
}

@keyframes warm-up {
  from { opacity: 0; }
}
