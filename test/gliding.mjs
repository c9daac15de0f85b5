#!/usr/bin/env node
// A thing that changes shelves also changes its place in the page's order. It still has to glide
// there, and mustn't pop up as if it were new.
import assert from "node:assert/strict";
import { withChromium } from "./support/chromium.mjs";

function watchTheThings() {
  window.seen = { glides: 0, jumps: [], pops: [] };
  const contents = document.querySelector(".contents");
  const place = (thing) => ["--x", "--y"].map((it) => thing.style.getPropertyValue(it)).join();
  const entrance = (figure) => figure.getAnimations().find((it) => it instanceof CSSAnimation);
  const places = new Map(), entrances = new Map();
  const look = () => {
    for (const thing of contents.children) {
      if (places.has(thing) && places.get(thing) !== place(thing)) {
        if (thing.getAnimations().some((it) => it instanceof CSSTransition)) seen.glides++;
        else seen.jumps.push(thing.ariaLabel);
      }

      const figure = thing.querySelector(".figure");
      if (entrances.has(figure) && entrance(figure) && entrance(figure) !== entrances.get(figure)) {
        seen.pops.push(thing.ariaLabel);
      }

      places.set(thing, place(thing));
      entrances.set(figure, entrance(figure));
    }
  };

  look();
  new MutationObserver(look).observe(contents, { subtree: true, attributes: true, childList: true });
}

// Between them, these tip things off every shelf, cook, and bring things back up.
const games = [
  [1, ["pancake, top shelf", "Undo"]],
  [4, ["omelet, middle shelf", "Shut the door", "Undo", "Redo", "Restart"]],
  [20, ["cake, middle shelf", "pizza, bottom shelf", "Hint"]],
];

await withChromium(async (openNight) => {
  // A browser with no moveBefore takes an element out of the page to move it.
  for (const hasMoveBefore of [true, false]) {
    for (const [night, buttons] of games) {
      const tab = await openNight(night);
      if (!hasMoveBefore) await tab.run(() => delete Element.prototype.moveBefore);
      await tab.run(watchTheThings);
      for (const button of buttons) await tab.press(button);
      const { glides, jumps, pops } = await tab.run(() => seen);
      console.log(`night ${night}, ${hasMoveBefore ? "with" : "no"} moveBefore: ${glides} glides`);
      assert.deepEqual({ jumps, pops }, { jumps: [], pops: [] });
      assert.ok(glides > 0);
    }
  }
});
