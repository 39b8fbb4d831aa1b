#!/usr/bin/env node
// Plays the built site once its host has gone. A page test has no real workers, and no cache.
import assert from "node:assert/strict";
import { expectSoon, withTab } from "./helpers/chromium.mjs";

// Whether each canvas has been painted. One that hasn't is transparent.
const painted = (tab, selector) => tab.run(`[...document.querySelectorAll("${selector}")].map((canvas) =>
  canvas.getContext("2d").getImageData(canvas.width / 2, canvas.height / 2, 1, 1).data[3] === 255)`);

async function openToy(tab) {
  await tab.visit("/");
  await expectSoon(() => painted(tab, ".finger"), [true]);
}

// A print is inked, downloaded and put back on with the host stopped.
await withTab(async (tab) => {
  await openToy(tab);
  tab.host.stop();
  await tab.expectTexts(".wetness", ["100% soaked"], 120);
  await tab.click("Press a print");
  await tab.click("Print 1");
  await expectSoon(() => painted(tab, ".pinned canvas, dialog canvas"), [true, true]);
  await tab.click("Put it back on");
  await expectSoon(async () => (await tab.texts("body"))[0].includes("Print 1 is back on the finger."), true);
  const picture = await tab.download(1);
  assert.ok(!(await tab.texts("body"))[0].includes("Something went wrong."));

  await tab.host.restart();
  await tab.reload();
  assert.ok(picture.equals(await tab.download(1)));
});
