#!/usr/bin/env node
// Measures, from the pixels that Chromium draws, how well the page reads in high-contrast themes.
import { withSite } from "./chromium.mjs";

const leastContrast = 3;

// This runs in the page. For each match that's in the window, it compares the pixels that change
// when it's hidden. Up to half of a thin stroke's are blurred edges, so it goes by the upper quartile.
async function compare(selector, shownPng, hiddenPng) {
  async function canvasOf(png) {
    const picture = await createImageBitmap(new Blob([Uint8Array.from(atob(png), (c) => c.charCodeAt(0))]));
    const canvas = new OffscreenCanvas(picture.width, picture.height).getContext("2d");
    canvas.drawImage(picture, 0, 0);
    return canvas;
  }

  const linear = (value) => (value <= 10 ? value / 3294.6 : ((value / 255 + 0.055) / 1.055) ** 2.4);
  const luminance = ([r, g, b]) => 0.2126 * linear(r) + 0.7152 * linear(g) + 0.0722 * linear(b);
  const canvases = [await canvasOf(shownPng), await canvasOf(hiddenPng)];
  return [...document.querySelectorAll(selector)].flatMap((element) => {
    const { x, y, width, height, bottom } = element.getBoundingClientRect();
    if (width + height === 0 || y < 0 || bottom > innerHeight) return [];
    const area = [x - 2, y - 2, width + 4, height + 4].map((length) => length * devicePixelRatio);
    const [shown, hidden] = canvases.map((canvas) => canvas.getImageData(...area).data);
    const pixels = [];
    for (let at = 0; at < shown.length; at += 4) {
      const [color, behind] = [shown, hidden].map((data) => [...data.subarray(at, at + 3)]);
      if (color.every((value, i) => value === behind[i])) continue;
      const [dark, light] = [color, behind].map(luminance).sort((a, b) => a - b);
      pixels.push({ color, contrast: (light + 0.05) / (dark + 0.05) });
    }

    pixels.sort((a, b) => a.contrast - b.contrast);
    const name = element.closest("[id]")?.id ?? element.dataset.text ?? element.textContent;
    return [{ name, ...(pixels[Math.floor(pixels.length * 0.75)] ?? { contrast: 1 }) }];
  });
}

async function measure(tab, selector) {
  const setVisibility = (visibility) => tab.run((wanted, value) => {
    for (const element of document.querySelectorAll(wanted)) element.style.visibility = value;
  }, selector, visibility);

  const shown = await tab.screenshot();
  await setVisibility("hidden");
  const hidden = await tab.screenshot();
  await setVisibility("");
  return tab.run(compare, selector, shown, hidden);
}

function fail(message) {
  console.log(message);
  process.exitCode = 1;
}

async function expectToStandOut(tab, scene, selector) {
  const found = await measure(tab, selector);
  const faint = found.filter(({ contrast }) => contrast < leastContrast);
  if (found.length === 0) fail(`${scene}: there's no ${selector} in the window`);
  if (faint.length > 0) {
    const { name, contrast } = faint[0];
    fail(`${scene}: ${faint.length} of ${selector} are faint, such as "${name}" at ${contrast.toFixed(1)} to 1`);
  }
}

// The browser recolors text and backgrounds, but not drawings. This finds all the writing in those,
// wherever it is, and the lines that point to it. Each kind is measured apart, as they can overlap.
const writing = ".handwriting:not(:disabled *), svg text";
const pointers = [".sign > *", ".cursor", ".bonus", ".ring"];

async function expectAllToStandOut(tab, scene) {
  await expectToStandOut(tab, scene, writing);
  for (const selector of pointers) {
    if (await tab.has(selector)) await expectToStandOut(tab, scene, selector);
  }
}

// Expects the first match of each selector to have a color that's far from the others'.
async function expectToDiffer(tab, scene, selectors) {
  const seen = [];
  for (const selector of selectors) {
    const [{ color }] = await measure(tab, selector);
    for (const other of seen) {
      const distance = Math.hypot(...color.map((value, i) => value - other.color[i]));
      if (distance < 100) fail(`${scene}: ${selector} looks like ${other.selector}`);
    }

    seen.push({ selector, color });
  }
}

async function write(tab, box, keys) {
  await tab.click(`#box-${box}`);
  await tab.press(keys);
}

// Goes through all that the page draws, on Splash 1.
async function tour(tab, name) {
  await tab.press("hh");
  await expectAllToStandOut(tab, `${name}, a hint`);
  await tab.click("[aria-label='Close the hint']");

  // This crosses Lou's 46, and pencils Ned's frame 5.
  for (const [box, key] of [["0-0-1", "0"], ["0-1-1", "2"], ["1-4-0", "f"]]) await write(tab, box, key);
  await expectAllToStandOut(tab, `${name}, in ink`);
  await expectToDiffer(tab, name, [".ink", ".pencil > *", "#total-0-2.wrong > .handwriting"]);
  await expectToDiffer(tab, name, [".ink", ".survived"]);

  // Taking out the 8 leaves keys that are pressed and keys that aren't.
  await tab.press("p8");
  await expectAllToStandOut(tab, `${name}, in pencil`);
  await tab.press("p");

  await write(tab, "0-1-1", "9");
  await expectAllToStandOut(tab, `${name}, an illegal frame`);
  await expectToDiffer(tab, name, [".ink", ".illegal .ink"]);

  await tab.click("[aria-label='How to play']");
  await tab.click(".help svg");
  await expectToStandOut(tab, `${name}, the example`, ".help .handwriting");
  await expectToDiffer(tab, name, [".help .ink", ".help .survived"]);
  await tab.click(".help footer button");

  while (!(await tab.has(".finish"))) await tab.press("h");
  await expectAllToStandOut(tab, `${name}, finished`);
}

await withSite(process.env.SITE, async (open) => {
  for (const theme of ["dark", "light"]) {
    const media = { "forced-colors": "active", "prefers-color-scheme": theme, "prefers-reduced-motion": "reduce" };

    // Each window is high enough for the whole sheet, so that the keypad covers none of it.
    for (const [width, height] of [[1280, 640], [390, 1500]]) {
      const tab = await open("/?sheet=splash-1", { width, height, pixelRatio: 2, media });
      await tour(tab, `${theme} at ${width}`);
      await tab.close();
    }
  }
});
