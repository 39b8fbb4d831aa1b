#!/usr/bin/env node
// Opens the built site in a Chromium that's set to block all site data. A page test can fill the
// browser's storage, but can't have it refused.
import assert from "node:assert/strict";
import { expectSoon, sleep, withTab } from "./helpers/chromium.mjs";

const blocked = { profile: { default_content_setting_values: { cookies: 2 } } };
const warning = ["This browser can't keep prints. Download any that you want to keep."];

await withTab(async (tab) => {
  await tab.visit("/");
  await tab.expectTexts(".trouble", warning);
  await tab.click("Press a print");
  await tab.download(1);

  // The print and the line are both still there once the save has failed, and been tried again.
  await sleep(8000);
  assert.deepEqual(await tab.texts(".toast[data-kind=error]"), []);
  await tab.expectTexts(".pinned", ["1"]);
  await tab.expectTexts(".trouble", warning);
}, { preferences: blocked });

// Storage can also break in the middle of a visit, so that even a removal fails.
await withTab(async (tab) => {
  await tab.visit("/");
  await tab.click("Press a print");
  await sleep(1000);
  await tab.reload();
  await tab.run(`{
    const { put, delete: remove } = IDBObjectStore.prototype;
    const broken = () => { throw new DOMException("The disk has failed.", "UnknownError") };
    Object.assign(IDBObjectStore.prototype, { put: broken, delete: broken });
    window.mend = () => Object.assign(IDBObjectStore.prototype, { put, delete: remove });
  }`);
  await tab.throwAway(1);
  await expectSoon(async () => (await tab.texts(".toast[data-kind=error]")).length, 1);
  for (const _ of [2, 3]) await tab.click("Press a print");
  await tab.expectUnsaved("Prints 2 and 3");
  await tab.run("void mend()");
  await tab.expectTexts(".trouble", [], 60);
  await tab.reload();
  assert.deepEqual(await tab.texts(".pinned"), ["3", "2"]);
});
