#!/usr/bin/env node
// Tries the built page in a browser that loads no worker, and in one that refuses to copy.
import assert from "node:assert/strict";
import { withTab } from "./support/chromium.mjs";

const sixPins = "lace-4eaa43f-A6-B9-C2-C4-C16-C19";

let refusedWorkers = 0;

function refuseWorkers(request) {
  const isWorker = request.headers["sec-fetch-dest"] === "worker";
  if (isWorker) refusedWorkers += 1;
  return isWorker;
}

// This runs in the page.
function refuseToCopy() {
  navigator.clipboard.writeText = () => Promise.reject(new DOMException("", "NotAllowedError"));
  document.execCommand = () => false;
}

await withTab(async (tab) => {
  await tab.visit(`?play=${sixPins}`);
  assert.equal(await tab.text("h2 + .level"), "Fiendish");
  await tab.click("#cell-0");

  await tab.visit("?show=book");
  assert.equal(await tab.attribute(".beyond a", "aria-label"), "lace-4eaa43f, Fiendish, begun");
  assert.equal(await tab.text(".dealer button"), "Deal a new Gentle puzzle");
  await tab.click(".dealer button");
  assert.equal(await tab.text("h2 + .level"), "Gentle");

  await tab.visit("?show=studio");
  assert.equal(await tab.attribute(".panel a", "href"), "?play=lace-50a9d5d");
  assert.equal(await tab.text(".level"), "Fiendish");

  // Each of the three visits asked for one.
  assert.ok(refusedWorkers >= 3);
}, refuseWorkers);

await withTab(async (tab) => {
  // The × is the button that dismisses the notice.
  async function expectAdvice(button, advice) {
    await tab.run(refuseToCopy);
    await tab.click(button);
    assert.equal(await tab.text(".toast"), `That couldn’t be copied. ${advice}×`);
  }

  await tab.visit("?play=gentle-1");
  await expectAdvice("[aria-label='Copy the link']", `The link is ${tab.origin}/?play=gentle-1`);

  await tab.visit("?show=studio");
  await expectAdvice(".panel .primary:enabled", "Choose “Play it”, and copy the address.");
});
