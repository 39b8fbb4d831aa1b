#!/usr/bin/env node
// Opens the built site in a Chromium that allows it 500,000 bytes. A page test can say that storage
// is full, but there, throwing a print away makes no room.
import assert from "node:assert/strict";
import { expectSoon, sleep, withTab } from "./helpers/chromium.mjs";

const countdown = (from, to) => Array.from({ length: from - to + 1 }, (_, i) => `${from - i}`);

const bytesUsed = (tab) => tab.run("navigator.storage.estimate().then(({ usage }) => usage)");
const allow = (tab, quotaSize) => tab.send("Storage.overrideQuotaForOrigin", { origin: tab.host.origin, quotaSize });
const hasLine = async (tab) => (await tab.texts(".trouble")).length > 0;

// Presses prints until one can't be saved, dismisses the notices, and gives that print's number.
async function fillStorage(tab) {
  await allow(tab, 500_000);
  await tab.visit("/");
  await tab.expectTexts(".wetness", ["100% soaked"], 120);
  for (let number = 1; number < 24; number++) {
    const before = await bytesUsed(tab);
    await tab.click("Press a print");
    await expectSoon(async () => (await hasLine(tab)) || (await bytesUsed(tab)) > before + 20_000, true);
    if (await hasLine(tab)) {
      await tab.run(`document.querySelectorAll(".toast button").forEach((button) => button.click())`);
      return number;
    }
  }
  assert.fail("storage never filled");
}

async function downloads(tab, numbers) {
  const pictures = [];
  for (const number of numbers) pictures.push(await tab.download(number));
  return Buffer.concat(pictures);
}

// Throwing prints away makes room for the one that couldn't be saved, and for the next.
await withTab(async (tab) => {
  const unsaved = await fillStorage(tab);
  await tab.expectUnsaved(`Print ${unsaved}`);
  for (const number of [1, 2, 3, 4]) await tab.throwAway(number);
  await tab.expectTexts(".trouble", [], 60);
  await tab.click("Press a print");
  const wall = countdown(unsaved + 1, 5);
  const pictures = await downloads(tab, wall);
  await sleep(5000);
  await tab.reload();
  assert.deepEqual(await tab.texts(".pinned"), wall);
  assert.ok(pictures.equals(await downloads(tab, wall)));
});

// Where there's room for just one of two prints, one is saved, and the line names the other.
await withTab(async (tab) => {
  const unsaved = await fillStorage(tab);
  await tab.click("Press a print");
  await tab.expectUnsaved(`Prints ${unsaved} and ${unsaved + 1}`);
  const used = await bytesUsed(tab);
  await allow(tab, Math.round(used + 1.5 * used / (unsaved - 1)));
  await tab.expectUnsaved(`Print ${unsaved + 1}`, 60);
  await sleep(6000);
  await tab.reload();
  assert.deepEqual(await tab.texts(".pinned"), countdown(unsaved, 1));
});
