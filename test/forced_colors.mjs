#!/usr/bin/env node
// Measures, from the pixels that Chromium draws, how well the page reads in high-contrast themes.
import { withSite } from "./chromium.mjs";

const leastContrast = 3;

// This runs in the page. For each match that's in the window, it compares the pixels that change
// when it's hidden. Up to half of a thin stroke's are blurred edges, so it goes by the upper quartile.
async function compare(selector, shownPng, hiddenPng) {
  async function canvasOf(png) {
    const picture = await createImageBitmap(new Blob([Uint8Array.from(atob(png), (c) => c.charCodeAt(0))]));
    const canvas = new OffscreenCanvas(picture.width, picture.height).getContext("2d");
    canvas.drawImage(picture, 0, 0);
    return canvas;
  }

  const linear = (value) => (value <= 10 ? value / 3294.6 : ((value / 255 + 0.055) / 1.055) ** 2.4);
  const luminance = ([r, g, b]) => 0.2126 * linear(r) + 0.7152 * linear(g) + 0.0722 * linear(b);
  const canvases = [await canvasOf(shownPng), await canvasOf(hiddenPng)];
  return [...document.querySelectorAll(selector)].flatMap((element) => {
    const { x, y, width, height, bottom } = element.getBoundingClientRect();
    if (width + height === 0 || y < 0 || bottom > innerHeight) return [];
    const area = [x - 2, y - 2, width + 4, height + 4].map((length) => length * devicePixelRatio);
    const [shown, hidden] = canvases.map((canvas) => canvas.getImageData(...area).data);
    const pixels = [];
    for (let at = 0; at < shown.length; at += 4) {
      const [color, behind] = [shown, hidden].map((data) => [...data.subarray(at, at + 3)]);
      if (color.every((value, i) => value === behind[i])) continue;
      const [dark, light] = [color, behind].map(luminance).sort((a, b) => a - b);
      pixels.push({ color, contrast: (light + 0.05) / (dark + 0.05) });
    }

    pixels.sort((a, b) => a.contrast - b.contrast);
    const name = element.closest("[id]")?.id ?? element.dataset.text ?? element.textContent;
    return [{ name, ...(pixels[Math.floor(pixels.length * 0.75)] ?? { contrast: 1 }) }];
  });
}

async function measure(tab, selector) {
  const setVisibility = (visibility) => tab.run((wanted, value) => {
    for (const element of document.querySelectorAll(wanted)) element.style.visibility = value;
  }, selector, visibility);

  const shown = await tab.screenshot();
  await setVisibility("hidden");
  const hidden = await tab.screenshot();
  await setVisibility("");
  return tab.run(compare, selector, shown, hidden);
}

function fail(message) {
  console.log(message);
  process.exitCode = 1;
}

async function expectToStandOut(tab, scene, selector) {
  const found = await measure(tab, selector);
  const faint = found.filter(({ contrast }) => contrast < leastContrast);
  if (found.length === 0) fail(`${scene}: there's no ${selector} in the window`);
  if (faint.length > 0) {
    const { name, contrast } = faint[0];
    fail(`${scene}: ${faint.length} of ${selector} are faint, such as "${name}" at ${contrast.toFixed(1)} to 1`);
  }
}

// On Splash 1, this crosses Lou's 46 and pencils Ned's frame 5.
async function writeSomeWork(tab) {
  for (const [box, key] of [["0-0-1", "0"], ["0-1-1", "2"], ["1-4-0", "f"]]) {
    await tab.click(`#box-${box}`);
    await tab.press(key);
  }
}

const usableKeys = ".key:enabled .handwriting";

await withSite(process.env.SITE, async (open) => {
  for (const theme of ["dark", "light"]) {
    const media = { "forced-colors": "active", "prefers-color-scheme": theme, "prefers-reduced-motion": "reduce" };
    const tab = await open("/?sheet=splash-1", { width: 1280, height: 800, pixelRatio: 2, media });
    await writeSomeWork(tab);
    for (const selector of [
      ".name", ".survived", ".total > .handwriting", ".ink", ".pencil > .handwriting",
      "#total-0-2.wrong > .handwriting", ".cursor", usableKeys,
    ]) await expectToStandOut(tab, theme, selector);

    // Taking out the 8 leaves keys of both kinds.
    await tab.press("p8");
    await expectToStandOut(tab, `${theme}, penciling`, usableKeys);
    await tab.click("[aria-label='How to play']");
    await tab.click(".help svg");
    await expectToStandOut(tab, `${theme}, help`, ".help .handwriting");
    await tab.close();
  }
});
