#!/usr/bin/env node
// Plays the built site once its host has gone. A page test has no real workers, and no cache.
import assert from "node:assert/strict";
import { expectSoon, sleep, withTab } from "./helpers/chromium.mjs";

// Whether each canvas has been painted. One that hasn't is transparent.
const painted = (tab, selector) => tab.run(`[...document.querySelectorAll("${selector}")].map((canvas) =>
  canvas.getContext("2d").getImageData(canvas.width / 2, canvas.height / 2, 1, 1).data[3] === 255)`);

async function openToy(tab) {
  await tab.visit("/");
  await expectSoon(() => painted(tab, ".finger"), [true]);
}

// A print is inked, downloaded and put back on with the host stopped.
await withTab(async (tab) => {
  await openToy(tab);
  tab.host.stop();
  await tab.expectTexts(".wetness", ["100% soaked"], 120);
  await tab.click("Press a print");
  await tab.click("Print 1");
  await expectSoon(() => painted(tab, ".pinned canvas, dialog canvas"), [true, true]);
  await tab.click("Put it back on");
  await expectSoon(async () => (await tab.texts("body"))[0].includes("Print 1 is back on the finger."), true);
  const picture = await tab.download(1);
  assert.ok(!(await tab.texts("body"))[0].includes("Something went wrong."));

  await tab.host.restart();
  await tab.reload();
  assert.ok(picture.equals(await tab.download(1)));
});

// However slowly its files come, the page has them all before the fingertip shows, and asks for no
// more. Each reply is slower than the last, so that two that are asked for together come apart.
await withTab(async (tab) => {
  let replies = 0;
  const late = [];
  tab.host.onRequest = async (address) => {
    await sleep(300 * replies++);
    if (address.startsWith("/assets/") && (await painted(tab, ".finger"))[0]) late.push(address);
  };
  await openToy(tab);

  // Every button is pressed, and the wall is filled. The browser's idle workers end in ten seconds.
  for (const pause of [0, 11_000]) {
    await sleep(pause);
    for (let prints = 0; prints < 12; prints++) await tab.click("Press a print");
    await tab.download(1);
    await tab.click("Print 2");
    await tab.click("Put it back on");
    await tab.throwAway(3);
    await tab.click("Undo");
    await tab.run(`document.querySelectorAll(".left button").forEach((button) => button.click())`);
    await tab.click("Close");
  }

  await expectSoon(() => painted(tab, ".pinned canvas"), Array(24).fill(true));
  assert.deepEqual(late, []);
});
