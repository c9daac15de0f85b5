/* --unit is one unit of the picture, which is 660 wide. */
.fridge {
  --unit: calc(100cqw / 660);
  container-type: inline-size;
  position: relative;
  z-index: 1;
  grid-area: fridge;
  aspect-ratio: 660 / 740;
  user-select: none;
}

.fridge > :global(svg) { display: block; width: 100%; }

/* A thing falls later than it slides, so that it clears the edge of its shelf. */
.thing {
  position: absolute;
  left: calc(var(--x) * 100% / 660);
  top: calc((var(--y) - 92) * 100% / 740);
  display: block;
  width: calc(96 * var(--unit));
  height: calc(116 * var(--unit));
  min-height: 0;
  padding: 0;
  border-radius: calc(14 * var(--unit));
  background: none;
  cursor: default;
  touch-action: manipulation;
  transition: left 190ms ease-out, top 220ms cubic-bezier(0.6, 0, 0.9, 0.6) 70ms;
}

.figure {
  display: block;
  transform-origin: 50% 96%;
  transition: scale 200ms, translate 150ms, filter 250ms;
}

.figure.entering { animation: pop-up var(--length) ease-out; }

.lost .figure { scale: 0.68; }
.lost .name { visibility: hidden; }

.name {
  display: block;
  margin-top: calc(-4 * var(--unit));
  color: #38626b;
  font-size: calc(16 * var(--unit));
  font-weight: 400;
  line-height: calc(22 * var(--unit));
  text-align: center;
}

/* The pieces of the dish that was just taken apart have a touch of frost. */
.piece .figure { filter: drop-shadow(0 0 calc(5 * var(--unit)) #35b6ff); }

.dish { cursor: pointer; }
.dish .name { color: #1f4a8c; font-weight: 700; }

.tag {
  position: absolute;
  bottom: 99%;
  left: 50%;
  display: flex;
  max-width: 100%;
  padding: 0 calc(3 * var(--unit)) calc(3 * var(--unit));
  border: 1px solid #a9c4ea;
  border-radius: calc(12 * var(--unit));
  background: #fffd;
  translate: -50% 0;
}

.tag span { width: calc(29 * var(--unit)); min-width: 0; }

.under-arrow::before {
  content: "";
  position: absolute;
  inset: -26% 32% 96%;
  background: var(--ketchup);
  clip-path: polygon(28% 0, 72% 0, 72% 45%, 100% 45%, 50% 100%, 0 45%, 28% 45%);
  animation: point 450ms infinite alternate ease-in-out;
}

@media (hover: hover) {
  .dish:hover .figure { translate: 0 -5%; scale: 1.05; }
}

.drawer {
  position: absolute;
  inset: 87.5% 5.9% 6.9%;
  display: flex;
  align-items: center;
  padding-left: 1.2em;
  border: calc(3 * var(--unit)) solid #8ab9c0;
  border-radius: 0.2em 0.2em 1em 1em;
  background: #f2fcfc99;
  color: #38626b;
  font-size: calc(14 * var(--unit));
  letter-spacing: 0.14em;
  text-transform: uppercase;
  pointer-events: none;
}

/* The door has a window, to settle what really goes on in there once the light is off. */
.door {
  position: absolute;
  inset: 9.4% 0.4% 2.6%;
  border: calc(28 * var(--unit)) solid var(--coral);
  border-top-width: calc(14 * var(--unit));
  border-radius: calc(26 * var(--unit));
  background: linear-gradient(115deg, #bfe9ff1a 22%, #ffffff30 0 31%, #bfe9ff1a 0 35%, #ffffff26 0 38%, #bfe9ff1a 0);
  box-shadow: 0 0 0 calc(3 * var(--unit)) var(--ink), inset 0 0 0 calc(4 * var(--unit)) var(--ink);
  transform: perspective(calc(9000 * var(--unit))) rotateY(-92.4deg);
  transform-origin: left;
  transition: transform 450ms ease-out;
  pointer-events: none;
}

.door.entering { animation: swing-open 900ms ease-in-out; }

.door::after {
  content: "";
  position: absolute;
  inset: 32% calc(-22 * var(--unit)) 38% auto;
  width: calc(18 * var(--unit));
  border: calc(3 * var(--unit)) solid var(--ink);
  border-radius: 1rem;
  background: linear-gradient(90deg, #fff, #aebbc0);
}

.darkness {
  position: absolute;
  inset: 10.3% 4.3% 5.7%;
  border-radius: calc(20 * var(--unit));
  background: #101d42;
  opacity: 0;
  transition: opacity 120ms;
}

.shut .door { transform: perspective(calc(9000 * var(--unit))) rotateY(0); transition: transform 320ms ease-in; }
.shut .darkness { opacity: 0.85; transition-delay: 260ms; }
.shut .drawer { opacity: 0.25; transition: opacity 120ms 260ms; }
.shut .name { opacity: 0; transition: opacity 120ms 260ms; }

.simmering .figure, .melting .figure {
  filter: drop-shadow(0 0 calc(6 * var(--unit)) #ffe08a) drop-shadow(0 0 calc(18 * var(--unit)) #ff8a1e);
}

.simmering { animation: rattle 130ms infinite alternate; }
.melting .figure { scale: 0.5; }

/* Nothing glides after a jump (motion.stet), though a dish still lifts under the pointer. */
.jumped :is(.thing, .door, .darkness) { transition: none; }
.jumped .figure { transition: translate 150ms; }

/* The wall is a drawing, which forced colors leave pale, so the arrow and the focus ring keep
   colors that suit it. A frame around every thing would hide the rings. */
@media (forced-colors: active) {
  .thing { forced-color-adjust: none; border: none; }
  .name, .tag { forced-color-adjust: auto; }
}

@keyframes pop-up {
  from { transform: scale(0.4); }
  50% { transform: scale(1.1, 1.25); }
  75% { transform: scale(1.06, 0.92); }
}

@keyframes point {
  to { translate: 0 25%; }
}

@keyframes rattle {
  from { rotate: -5deg; }
  to { rotate: 5deg; translate: 0 -3%; }
}

@keyframes swing-open {
  from, 30% { transform: perspective(calc(9000 * var(--unit))) rotateY(0); }
}
