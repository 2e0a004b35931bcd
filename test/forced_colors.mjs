#!/usr/bin/env node
// With forced colors, on white and on black, measures contrast in pictures of the built page.
import { withTab } from "./support/chromium.mjs";

// This runs in the page. It gives the strongest contrast between two pictures within each element.
async function contrastsWithin(selector, pictures) {
  const [shown, hidden] = await Promise.all(pictures.map(async (picture) => {
    const bytes = Uint8Array.from(atob(picture), (it) => it.charCodeAt(0));
    const bitmap = await createImageBitmap(new Blob([bytes]));
    const canvas = new OffscreenCanvas(bitmap.width, bitmap.height).getContext("2d");
    canvas.drawImage(bitmap, 0, 0);
    return canvas.getImageData(0, 0, bitmap.width, bitmap.height);
  }));

  // These are WCAG's formulas.
  const linear = Array.from({ length: 256 }, (_, level) =>
    level <= 10 ? level / 255 / 12.92 : ((level / 255 + 0.055) / 1.055) ** 2.4);
  const lightness = ({ data }, at) =>
    0.05 + 0.2126 * linear[data[at]] + 0.7152 * linear[data[at + 1]] + 0.0722 * linear[data[at + 2]];

  return [...document.querySelectorAll(selector)].map((element) => {
    const box = element.getBoundingClientRect();
    const [left, top, right, bottom] =
      [box.left, box.top, box.right, box.bottom].map((it) => Math.round(it * devicePixelRatio));
    let contrast = 1;
    for (let y = top; y <= bottom; y++) {
      for (let x = left; x <= right; x++) {
        const at = 4 * (y * shown.width + x);
        const ratio = lightness(shown, at) / lightness(hidden, at);
        if (ratio) contrast = Math.max(contrast, ratio, 1 / ratio);
      }
    }

    return { name: element.textContent || element.closest("[class]").classList.value, contrast };
  });
}

await withTab(async (tab) => {
  let theme;

  async function picture() {
    await tab.run(() => Promise.allSettled(document.getAnimations().map((it) => it.finished)));
    return (await tab.send("Page.captureScreenshot", { optimizeForSpeed: true })).data;
  }

  // Hides the matches for a moment, to compare each with what's behind it.
  async function expectContrast(selector, least, most = 21.01) {
    const setOpacity = (all, opacity) => {
      for (const element of document.querySelectorAll(all)) element.style.opacity = opacity;
    };
    const shown = await picture();
    await tab.run(setOpacity, selector, "0");
    const hidden = await picture();
    await tab.run(setOpacity, selector, "");
    const found = await tab.run(contrastsWithin, selector, [shown, hidden]);
    const wrong = found.filter(({ contrast }) => contrast < least || contrast > most);
    if (found.length > 0 && wrong.length === 0) return;

    const example = wrong.length > 0 && `"${wrong[0].name}" has ${wrong[0].contrast.toFixed(2)}`;
    const address = await tab.run(() => location.search);
    console.log(`${theme}, ${address}, ${selector}: ${wrong.length} of ${found.length} fail. ${example}`);
    process.exitCode = 1;
  }

  await tab.send("Emulation.setDeviceMetricsOverride",
    { width: 1100, height: 1700, deviceScaleFactor: 2, mobile: false });

  for (theme of ["light", "dark"]) {
    await tab.send("Storage.clearDataForOrigin", { origin: process.env.URL, storageTypes: "all" });
    await tab.send("Emulation.setEmulatedMedia", {
      features: [
        { name: "forced-colors", value: "active" },
        { name: "prefers-color-scheme", value: theme },
        { name: "prefers-reduced-motion", value: "reduce" },
      ],
    });

    await tab.visit("?play=lace-4eaa43f");
    for (const cell of [0, 9, 18]) await tab.click(`#cell-${cell}`);
    await expectContrast(".tile.sure", 3);
    await expectContrast(".shaft", 3);
    await expectContrast("[aria-current]", 4.5);

    await tab.visit("?show=book");
    await tab.waitFor(".beyond li");
    await expectContrast(".uncut text", 4.5);

    await tab.visit("?show=studio");
    await tab.click("#choose-pins");
    await tab.waitFor(".pin.on");
    await expectContrast(".pin.on circle", 7);
    await expectContrast(".pin.off circle", 1, 6);
  }
});
