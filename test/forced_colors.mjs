#!/usr/bin/env node
// With forced colors, on white and on black, measures contrast in pictures of the built page.
import { withTab } from "./support/chromium.mjs";

// This runs in the page. It gives the strongest contrast between two pictures within each element.
async function contrastsWithin(selector, pictures) {
  const [shown, hidden] = await Promise.all(pictures.map(async (picture) => {
    const bytes = Uint8Array.from(atob(picture), (it) => it.charCodeAt(0));
    const bitmap = await createImageBitmap(new Blob([bytes]));
    const canvas = new OffscreenCanvas(bitmap.width, bitmap.height).getContext("2d");
    canvas.drawImage(bitmap, 0, 0);
    return canvas.getImageData(0, 0, bitmap.width, bitmap.height);
  }));

  // These are WCAG's formulas.
  const linear = Array.from({ length: 256 }, (_, level) =>
    level <= 10 ? level / 255 / 12.92 : ((level / 255 + 0.055) / 1.055) ** 2.4);
  const lightness = ({ data }, at) =>
    0.05 + 0.2126 * linear[data[at]] + 0.7152 * linear[data[at + 1]] + 0.0722 * linear[data[at + 2]];

  return [...document.querySelectorAll(selector)].map((element) => {
    const box = element.getBoundingClientRect();
    const [left, top] = [box.left, box.top].map((it) => Math.floor(it * devicePixelRatio));
    const [right, bottom] = [box.right, box.bottom].map((it) => Math.ceil(it * devicePixelRatio));
    let contrast = 1;
    for (let y = top; y <= bottom; y++) {
      for (let x = left; x <= right; x++) {
        const at = 4 * (y * shown.width + x);
        const ratio = lightness(shown, at) / lightness(hidden, at);
        if (ratio) contrast = Math.max(contrast, ratio, 1 / ratio);
      }
    }

    return { name: element.textContent || element.closest("[class]").classList.value, contrast };
  });
}

// This runs in the page. It puts each piece of text that's meant to be read in an element of its own.
function markWords() {
  const top = document.querySelector("dialog") ?? document.body;
  for (const element of document.querySelectorAll("[data-words]")) delete element.dataset.words;
  for (const element of top.querySelectorAll("*")) {
    if (!element.checkVisibility() || element.closest(":disabled, .sr-only")) continue;
    for (const node of [...element.childNodes]) {
      if (node.nodeType !== Node.TEXT_NODE || node.data.trim() === "") continue;
      if (element instanceof SVGElement) {
        element.dataset.words = "";
      } else {
        const words = document.createElement("plain-words");
        words.dataset.words = "";
        node.replaceWith(words);
        words.append(node);
      }
    }
  }
}

await withTab(async (tab) => {
  let theme;

  async function picture() {
    await tab.run(() => Promise.allSettled(document.getAnimations().map((it) => it.finished)));
    return (await tab.send("Page.captureScreenshot", { optimizeForSpeed: true })).data;
  }

  // Hides the matches for a moment, to compare each with what's behind it.
  async function expectContrast(selector, least, most = 21.01) {
    const setOpacity = (all, opacity) => {
      for (const element of document.querySelectorAll(all)) element.style.opacity = opacity;
    };
    const shown = await picture();
    await tab.run(setOpacity, selector, "0");
    const hidden = await picture();
    await tab.run(setOpacity, selector, "");
    const found = await tab.run(contrastsWithin, selector, [shown, hidden]);
    const wrong = found.filter(({ contrast }) => contrast < least || contrast > most);
    if (found.length > 0 && wrong.length === 0) return;

    const example = wrong.length > 0 && `"${wrong[0].name}" has ${wrong[0].contrast.toFixed(2)}`;
    const address = await tab.run(() => location.search);
    console.log(`${theme}, ${address}, ${selector}: ${wrong.length} of ${found.length} fail. ${example}`);
    process.exitCode = 1;
  }

  // All the text on the screen needs 4.5 to 1, and each of these drawings needs 3 to 1.
  async function expectReadable(...drawings) {
    for (const selector of drawings) await expectContrast(selector, 3);
    await tab.run(markWords);
    await expectContrast("[data-words]", 4.5);
  }

  // An undecided tile is 3 to 1 from both the page's color and a sure tile's.
  async function expectTilesApart(tiles) {
    await expectContrast(`${tiles}:not(.sure, .gone)`, 3, 6);
    await expectContrast(`${tiles}.sure`, 18);
  }

  async function clickCells(...cells) {
    for (const cell of cells) await tab.click(`#cell-${cell}`);
  }

  // Only what's in the window is measured, and a smaller one is quicker.
  const setHeight = (height) => tab.send(
    "Emulation.setDeviceMetricsOverride",
    { width: 1000, height, deviceScaleFactor: 2, mobile: false },
  );

  for (theme of ["light", "dark"]) {
    await tab.send("Storage.clearDataForOrigin", { origin: tab.origin, storageTypes: "all" });
    await tab.send("Emulation.setEmulatedMedia", {
      features: [
        { name: "forced-colors", value: "active" },
        { name: "prefers-color-scheme", value: theme },
        { name: "prefers-reduced-motion", value: "reduce" },
      ],
    });

    await setHeight(850);
    await tab.visit("?play=lace-4eaa43f");
    await tab.waitFor(".level");
    await clickCells(0, 9, 18);
    await expectReadable(".tile.sure", ".shaft");

    // This has every kind of tile and of cell, pins that are met and missed, a split and a hint.
    await tab.visit("?play=lace-4eaa43f");
    await tab.waitFor(".level");
    await clickCells(1, 2, 3, 3, 4, 5, 10, 11, 11, 12, 13, 19, 19, 20, 21, 22, 23, 24, 25, 26);
    await expectTilesApart(".lace > .tile");
    await expectContrast(".tile.gone", 1, 1.01);
    await tab.click("[data-strip=B27]");
    await tab.click(".strip-card footer button");
    await tab.click(".toolbar > :last-child");
    await tab.waitFor(".pin.met ~ .pin.over, .pin.over ~ .pin.met");
    await expectReadable(".tile.sure", ".shaft", ".cell.kept .face", ".crossed.kept");
    await expectTilesApart(".flat > polygon");

    await tab.visit("?play=warmup-1");
    await clickCells(0, 1, 2, 3, 4, 5, 5, 6, 7, 7, 8);
    await tab.waitFor(".solved");
    await expectReadable(".tile.sure", ".shaft", ".cell.kept .face");

    await tab.visit("?show=studio");
    await tab.click("#choose-pins");
    await tab.waitFor(".pin.on");
    await expectContrast(".pin.on circle", 7);
    await expectContrast(".pin.off circle", 1, 6);
    await expectReadable(".tile.sure", ".shaft", ".cell.kept .face");

    await setHeight(1700);
    await tab.visit("?show=book");
    await tab.waitFor(".beyond li");
    await expectReadable(".keepsake path");

    await tab.visit("?play=nonsense");
    await expectReadable();

    await tab.click("nav button");
    await tab.click("summary");
    await expectReadable(".keepsake path", ".cutter .kept");
  }
});
