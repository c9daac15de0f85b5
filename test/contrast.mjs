#!/usr/bin/env node
// With forced colors the fridge's wall stays nearly white, so each mark on it has to stand out from
// that in both schemes. A mark is measured by comparing pictures with it and without it.
import assert from "node:assert/strict";
import { withChromium } from "./support/chromium.mjs";

// Each mark, and a style that takes it away.
const marks = {
  arrow: ".under-arrow::before { visibility: hidden }",
  ring: ".bracket { visibility: hidden } .outcome { visibility: visible }",
  "focus ring": ".thing { outline: none !important }",
};

// The share of the pixels that differ whose contrast is at least 3 to 1.
async function plainShare(...pictures) {
  const [marked, bare] = await Promise.all(pictures.map(async (picture) => {
    const bytes = Uint8Array.from(atob(picture), (it) => it.charCodeAt(0));
    const image = await createImageBitmap(new Blob([bytes]));
    const canvas = new OffscreenCanvas(image.width, image.height).getContext("2d");
    canvas.drawImage(image, 0, 0);
    return canvas.getImageData(0, 0, image.width, image.height).data;
  }));

  const linear = (it) => it <= 0.04045 ? it / 12.92 : ((it + 0.055) / 1.055) ** 2.4;
  const light = (pixels, at) => [0.2126, 0.7152, 0.0722]
    .reduce((sum, weight, channel) => sum + weight * linear(pixels[at + channel] / 255), 0.05);
  let changed = 0, plain = 0;
  for (let at = 0; at < marked.length; at += 4) {
    const [a, b] = [light(marked, at), light(bare, at)];
    if (a !== b) changed++;
    if (Math.max(a / b, b / a) >= 3) plain++;
  }

  return changed === 0 ? 0 : plain / changed;
}

async function pictureWith(tab, style) {
  await tab.run((style) => {
    const sheet = document.head.appendChild(document.createElement("style"));
    sheet.textContent = `[role=tooltip] { opacity: 0 !important } ${style}`;
  }, style);
  const { data } = await tab.send("Page.captureScreenshot");
  await tab.run(() => document.head.lastChild.remove());
  return data;
}

const faint = [];

// A mark's edges are blended with the wall, so not every pixel can stand out.
async function measure(tab, mark, where) {
  for (const [width, height] of [[375, 553], [1280, 800]]) {
    const window = { width, height, deviceScaleFactor: 1, mobile: false };
    await tab.send("Emulation.setDeviceMetricsOverride", window);
    const pictures = [await pictureWith(tab, ""), await pictureWith(tab, marks[mark])];
    const share = await tab.run(plainShare, ...pictures);
    const line = `${where}, ${width} wide: ${Math.round(100 * share)}% of the ${mark} stands out`;
    console.log(line);
    if (share < 0.6) faint.push(line);
  }
}

// The wall gets darker toward the bottom, so there's a hint and a ring for each shelf.
const hints = [[1, "pancake, top shelf"], [8, "salad, middle shelf"], [21, "pizza, bottom shelf"]];

await withChromium(async (openNight) => {
  for (const scheme of ["light", "dark"]) {
    for (const [night, dish] of hints) {
      const where = `${scheme}, night ${night}`;
      const tab = await openNight(night);
      await tab.send("Emulation.setEmulatedMedia", { features: [
        { name: "forced-colors", value: "active" }, { name: "prefers-color-scheme", value: scheme },
        { name: "prefers-reduced-motion", value: "reduce" },
      ] });
      await tab.press("Hint");
      assert.equal(await tab.run(() => document.querySelector(".under-arrow").ariaLabel), dish);
      await measure(tab, "arrow", where);
      await tab.run(() => document.querySelector(".under-arrow").focus({ focusVisible: true }));
      await measure(tab, "focus ring", where);
      await tab.press(dish);
      await measure(tab, "ring", where);
    }
  }
});

assert.deepEqual(faint, []);
