@import "stet/look";
@import "./layouts.css";

@palette { color: #c9452f; gray: warm }

:root {
  --font-size: 16px;
  --font-heading: "Iowan Old Style", "Palatino Linotype", Georgia, "DejaVu Serif", serif;
  --font-sans: ui-rounded, "Avenir Next", "Segoe UI", "Liberation Sans", system-ui, sans-serif;
  --radius: 12px;
  --ink: #47302a;
  --faded-ink: #775f54;
  --paper: #fff8ea;
  --butter: #ffd45e;
  --coral: #ef6f58;
  --ketchup: #b83a25;
  --wall: #17454d;
}

/* The wall is tiled, and lit from the open fridge. */
body {
  display: grid;
  align-content: center;
  min-height: 100dvh;
  background:
    radial-gradient(50rem 34rem at 48% 24rem, #7ed6c055, transparent),
    linear-gradient(#0000001c 2px, transparent 0) 0 0 / 4rem 4rem,
    linear-gradient(90deg, #0000001c 2px, transparent 0) 0 0 / 4rem 4rem,
    var(--wall);
}

/* The fridge is as large as the window's height allows, with room for the buttons and the log below it. */
.kitchen {
  --fridge-width: clamp(27rem, min((100dvh - 11.25rem) * 660 / 740, 100vw - 44rem), 50rem);
  display: grid;
  grid-template:
    "notices fridge book" auto
    "notices controls book" auto
    "notices log book" 1fr
    / minmax(15.5rem, 20rem) var(--fridge-width) minmax(17.5rem, 22rem);
  gap: 0.75rem 2rem;
  justify-content: center;
  align-items: start;
  min-width: 0;
  padding: 1rem 1.25rem;
  overflow-x: clip;
  background: none;
  color: var(--ink);
}

p { margin: 0; }
.picture { display: block; width: 100%; overflow: visible; }

/* This takes up no height, so that a long commentary never nudges the fridge. */
.noticeboard {
  position: relative;
  grid-area: notices;
  display: grid;
  grid-auto-rows: max-content;
  gap: 1.1rem;
  height: 0;
}

.paper {
  border-radius: 4px;
  background: var(--paper);
  box-shadow: 0 0.4rem 1rem #0005;
}

dialog.paper {
  max-width: calc(100vw - 1.2rem);
  border: 3px solid var(--ink);
  border-radius: 1.2rem;
  color: var(--ink);
}

dialog.paper[open] { display: grid; gap: 0.8rem; }
dialog.paper > * { margin: 0; }
dialog.paper h2 { font: 700 1.6rem / 1.2 var(--font-heading); }

.eyebrow {
  margin: 0;
  color: var(--ketchup);
  font: 700 0.72rem / 1.4 var(--font-sans);
  letter-spacing: 0.1em;
  text-transform: uppercase;
}

/* A key is a chunky button, like those on an old appliance. */
.key {
  min-height: 2.9rem;
  padding: 0 0.8rem;
  border: 2px solid var(--ink);
  border-radius: 0.8rem;
  background: var(--paper);
  box-shadow: inset 0 -4px 0 #47302a26;
  color: var(--ink);
  font-weight: 700;
  white-space: nowrap;
  touch-action: manipulation;
}

.key.main { background: var(--butter); font-size: 1.1rem; }
.key:hover { filter: brightness(1.05); }
.key:active { translate: 0 2px; box-shadow: none; }
.key:focus-visible { outline: 3px solid #6aa7ff; outline-offset: 2px; }
.key[aria-disabled="true"] { opacity: 0.45; translate: none; filter: none; cursor: default; }

/* layouts.css says which windows get each of the layouts below. */
@variant compact {
  .kitchen {
    grid-template:
      "masthead masthead" "order book" "fridge book" "controls book" "commentary book" "log book" 1fr
      / minmax(0, clamp(24rem, (100dvh - 21rem) * 660 / 740, 38rem)) 17.5rem;
    gap: 0.75rem 1.5rem;
  }

  body { align-content: start; }
  .noticeboard { display: contents; }
}

@variant narrow {
  .kitchen {
    /* The fridge leaves this much of the window for the masthead, the longest note and the buttons. */
    --height-around-fridge: 18rem;
    grid-template: "masthead" "order" "fridge" "controls" "commentary" "log" "book" / minmax(0, 32rem);
    padding: 0.6rem 0.6rem 1.5rem;
  }

  .kitchen > .fridge { justify-self: center; width: clamp(15rem, (100dvh - var(--height-around-fridge)) * 660 / 740, 100%); }
}

/* The commentary is below the edge here anyway, so the log comes first, where it won't be nudged. */
@variant tiny {
  .kitchen {
    --height-around-fridge: 14rem;
    grid-template-areas: "masthead" "order" "fridge" "controls" "log" "commentary" "book";
    row-gap: 0.35rem;
    padding-top: 0.35rem;
  }
}

@variant sideways {
  .kitchen {
    grid-template:
      "fridge masthead" "fridge order" "fridge controls" "fridge commentary" "fridge log" "fridge book" 1fr
      / min((100dvh - 1rem) * 660 / 740, 100vw - 22rem) minmax(0, 30rem);
    gap: 0.5rem 1rem;
    padding: 0.5rem 1rem;
  }

  .kitchen > .fridge { position: sticky; top: 0.5rem; width: 100%; }
}

@media (prefers-reduced-motion: reduce) {
  *, ::before, ::after { animation: none !important; transition: none !important; }
}
