#!/usr/bin/env node
// Leaves the built site while something is held. A page test's Back and Forward never bring back
// the page as the browser kept it.
import assert from "node:assert/strict";
import { expectSoon, sleep, withTab } from "./helpers/chromium.mjs";

const mouse = (tab, type, at) => tab.send("Input.dispatchMouseEvent", { type, ...at, button: "left", clickCount: 1 });
const touch = (tab, type, touchPoints) => tab.send("Input.dispatchTouchEvent", { type, touchPoints });
const space = (tab, type) => tab.send("Input.dispatchKeyEvent", { type, key: " ", code: "Space", windowsVirtualKeyCode: 32 });

const holders = {
  mouse: {
    down: (tab, at) => mouse(tab, "mousePressed", at),
    move: (tab, at) => mouse(tab, "mouseMoved", at),
    up: (tab, at) => mouse(tab, "mouseReleased", at),
  },
  finger: {
    down: (tab, at) => touch(tab, "touchStart", [at]),
    move: (tab, at) => touch(tab, "touchMove", [at]),
    up: (tab) => touch(tab, "touchEnd", []),
  },
  space: {
    down: (tab) => tab.run("document.querySelector('#skin').focus()").then(() => space(tab, "keyDown")),
    move: async () => {},
    up: (tab) => space(tab, "keyUp"),
  },
};

// The pixel that a cell is at.
const place = (tab, x, y) => tab.run(`{
  const { x, y } = new DOMPoint(${x}, ${y}).matrixTransform(document.querySelector("#skin").getScreenCTM());
  ({ x, y });
}`);

const count = (tab, selector) => tab.run(`document.querySelectorAll("${selector}").length`);

async function goBy(tab, pages, heading) {
  const { currentIndex, entries } = await tab.send("Page.getNavigationHistory");
  await tab.send("Page.navigateToHistoryEntry", { entryId: entries[currentIndex + pages].id });
  await tab.expectTexts("h1", [heading]);
}

async function openToy(tab) {
  await tab.send("Emulation.setDeviceMetricsOverride", { width: 1366, height: 650, deviceScaleFactor: 1, mobile: false });
  await tab.visit("/elsewhere");
  await tab.expectTexts("h1", ["Elsewhere"]);
  await tab.visit("/");
  await tab.click("Twist");
  await tab.click("Pegs");
  await tab.run("window.isKept = true");
}

// How far down the drawing the skin is, anywhere in the slice. It's flat at 22.
const levels = (tab) => tab.run(`[...new Set([...document.querySelector(".slice .skin").points].map(({ y }) => y))]`);

// A twist that's let go on another page leaves no peg, and dries away.
await withTab(async (tab) => {
  await openToy(tab);
  for (const [name, holder] of Object.entries(holders)) {
    await tab.click("Soak");
    const at = await place(tab, 96, 104);
    await holder.down(tab, at);
    await sleep(500);
    assert.equal(await count(tab, ".mark"), 1, name);
    await goBy(tab, -1, "Elsewhere");
    await holder.up(tab, at);
    await goBy(tab, 1, "Bath Wrinkles");
    assert.ok(await tab.run("window.isKept"), "the browser didn't keep the page");
    assert.equal(await count(tab, ".peg"), 0, name);
    await tab.click("Dry");
    await tab.expectTexts(".reading > *", ["Squeezed 0.0%", "Not buckling"]);
    await expectSoon(() => levels(tab), [22]);
  }
});

// Each of these leaves the page, and comes back to it.
const outings = {
  async backAndForward(tab) {
    await goBy(tab, -1, "Elsewhere");
    await goBy(tab, 1, "Bath Wrinkles");
  },
  async anotherPage(tab) {
    await tab.visit("/elsewhere");
    await tab.expectTexts("h1", ["Elsewhere"]);
    await goBy(tab, -1, "Bath Wrinkles");
  },
  async anotherTab(tab) {
    const { targetId } = await tab.send("Target.createTarget", { url: "about:blank" });
    await expectSoon(() => tab.run("document.hidden"), true);
    await tab.send("Page.bringToFront");
    await tab.send("Target.closeTarget", { targetId });
  },
  async minimized(tab) {
    const { windowId } = await tab.send("Browser.getWindowForTarget");
    await tab.send("Browser.setWindowBounds", { windowId, bounds: { windowState: "minimized" } });
    await expectSoon(() => tab.run("document.hidden"), true);
    await tab.send("Browser.setWindowBounds", { windowId, bounds: { windowState: "normal" } });
  },
};

const middle = (tab, selector) => tab.run(`{
  const { x, y, width, height } = document.querySelector("${selector}").getBoundingClientRect();
  ({ x: x + width / 2, y: y + height / 2 });
}`);

// Where each grip, peg and lamp is, and what's on the wall.
const scene = (tab) => tab.run(`[...document.querySelectorAll(".mark, .peg, .lamp, .pinned")]
  .map((element) => element.getAttribute("class") + " " + element.getAttribute("transform"))`);

// What can be held, by whom, and how far they go on to move it. Moving would cancel a button's tap.
const holds = [
  { thing: "#skin", by: ["mouse", "finger", "space"], stride: 30 },
  { thing: ".lamp .bulb", by: ["mouse", "finger"], stride: 30 },
  { thing: ".peg .head", by: ["mouse", "finger"], stride: 30 },
  { thing: ".press", by: ["finger"], stride: 0 },
];

// However the page was left, whoever was holding anything has lost it, even if they never let go.
await withTab(async (tab) => {
  await openToy(tab);
  await tab.click("Small");
  const pegPlace = await place(tab, 66, 70);
  await holders.mouse.down(tab, pegPlace);
  await holders.mouse.up(tab, pegPlace);
  await expectSoon(() => count(tab, ".peg"), 1);
  const before = await scene(tab);
  for (const [way, outing] of Object.entries(outings)) {
    for (const { thing, by, stride } of holds) {
      for (const name of by) {
        const at = await middle(tab, thing);
        const to = { x: at.x + stride, y: at.y };
        await holders[name].down(tab, at);
        await outing(tab);
        await expectSoon(() => tab.run("window.isKept && !document.hidden"), true);
        await holders[name].move(tab, to);
        await holders[name].up(tab, to);
        await sleep(100);
        assert.deepEqual(await scene(tab), before, `${thing} by ${name}, after ${way}: ${await scene(tab)}`);
      }
    }
  }
});
