#!/usr/bin/env node
// Leaves the built site while something is held. A page test's Back and Forward never bring back
// the page as the browser kept it.
import assert from "node:assert/strict";
import { expectSoon, sleep, withTab } from "./helpers/chromium.mjs";

const mouse = (tab, type, at) => tab.send("Input.dispatchMouseEvent", { type, ...at, button: "left", clickCount: 1 });
const touch = (tab, type, touchPoints) => tab.send("Input.dispatchTouchEvent", { type, touchPoints });
const space = (tab, type) => tab.send("Input.dispatchKeyEvent", { type, key: " ", code: "Space", windowsVirtualKeyCode: 32 });

const holders = {
  mouse: {
    down: (tab, at) => mouse(tab, "mousePressed", at),
    up: (tab, at) => mouse(tab, "mouseReleased", at),
  },
  finger: {
    down: (tab, at) => touch(tab, "touchStart", [at]),
    up: (tab) => touch(tab, "touchEnd", []),
  },
  space: {
    down: (tab) => tab.run("document.querySelector('#skin').focus()").then(() => space(tab, "keyDown")),
    up: (tab) => space(tab, "keyUp"),
  },
};

// The pixel that a cell is at.
const place = (tab, x, y) => tab.run(`{
  const { x, y } = new DOMPoint(${x}, ${y}).matrixTransform(document.querySelector("#skin").getScreenCTM());
  ({ x, y });
}`);

const count = (tab, selector) => tab.run(`document.querySelectorAll("${selector}").length`);

async function goBy(tab, pages, heading) {
  const { currentIndex, entries } = await tab.send("Page.getNavigationHistory");
  await tab.send("Page.navigateToHistoryEntry", { entryId: entries[currentIndex + pages].id });
  await tab.expectTexts("h1", [heading]);
}

async function openToy(tab) {
  await tab.send("Emulation.setDeviceMetricsOverride", { width: 1366, height: 650, deviceScaleFactor: 1, mobile: false });
  await tab.visit("/elsewhere");
  await tab.expectTexts("h1", ["Elsewhere"]);
  await tab.visit("/");
  await tab.click("Twist");
  await tab.click("Pegs");
  await tab.run("window.isKept = true");
}

// How far down the drawing the skin is, anywhere in the slice. It's flat at 22.
const levels = (tab) => tab.run(`[...new Set([...document.querySelector(".slice .skin").points].map(({ y }) => y))]`);

// A twist that's let go on another page leaves no peg, and dries away.
await withTab(async (tab) => {
  await openToy(tab);
  for (const [name, holder] of Object.entries(holders)) {
    await tab.click("Soak");
    const at = await place(tab, 96, 104);
    await holder.down(tab, at);
    await sleep(500);
    assert.equal(await count(tab, ".mark"), 1, name);
    await goBy(tab, -1, "Elsewhere");
    await holder.up(tab, at);
    await goBy(tab, 1, "Bath Wrinkles");
    assert.ok(await tab.run("window.isKept"), "the browser didn't keep the page");
    assert.equal(await count(tab, ".peg"), 0, name);
    await tab.click("Dry");
    await tab.expectTexts(".reading > *", ["Squeezed 0.0%", "Not buckling"]);
    await expectSoon(() => levels(tab), [22]);
  }
});
