#!/usr/bin/env node
// Opens the built site in a Chromium that's set to block all site data. A page test can fill the
// browser's storage, but can't have it refused.
import assert from "node:assert/strict";
import { spawn } from "node:child_process";
import { once } from "node:events";
import fs from "node:fs";
import http from "node:http";
import os from "node:os";
import path from "node:path";
import { setTimeout as sleep } from "node:timers/promises";

const types = { ".html": "text/html", ".js": "text/javascript", ".css": "text/css", ".wasm": "application/wasm" };
const server = http.createServer((request, response) => {
  const file = path.join(process.env.SITE, request.url === "/" ? "index.html" : request.url);
  if (!fs.existsSync(file)) return response.writeHead(404).end();
  response.writeHead(200, { "content-type": types[path.extname(file)] ?? "" }).end(fs.readFileSync(file));
});
await once(server.listen(0, "127.0.0.1"), "listening");

const profile = fs.mkdtempSync(path.join(os.tmpdir(), "refused-storage-"));
const blocked = { profile: { default_content_setting_values: { cookies: 2 } } };
fs.mkdirSync(path.join(profile, "Default"));
fs.writeFileSync(path.join(profile, "Default", "Preferences"), JSON.stringify(blocked));

// Root can't have Chromium's sandbox.
const sandbox = process.getuid() === 0 || process.env.STET_NO_BROWSER_SANDBOX ? ["--no-sandbox"] : [];
const chromium = spawn(
  process.env.CHROME_PATH ?? "chromium",
  ["--headless", ...sandbox, "--remote-debugging-pipe", `--user-data-dir=${profile}`],
  { stdio: ["ignore", "ignore", "ignore", "pipe", "pipe"], timeout: 180_000 },
);
const exited = once(chromium, "exit");

// Each message of the DevTools protocol is JSON that ends in a zero byte.
const replies = new Map();
let unread = "";
chromium.stdio[4].setEncoding("utf8").on("data", (text) => {
  const messages = (unread + text).split("\0");
  unread = messages.pop();
  for (const message of messages.map((json) => JSON.parse(json))) replies.get(message.id)?.(message);
});

async function send(method, params, sessionId) {
  const id = replies.size + 1;
  const reply = new Promise((resolve) => replies.set(id, resolve));
  chromium.stdio[3].write(JSON.stringify({ id, method, params, sessionId }) + "\0");
  const { result, error } = await Promise.race([reply, exited.then(() => ({ error: "Chromium ended" }))]);
  assert.equal(error, undefined);
  return result;
}

async function expectSoon(question, expected) {
  for (let tries = 0; tries < 200; tries++) {
    if (JSON.stringify(await question()) === JSON.stringify(expected)) return;
    await sleep(100);
  }
  assert.deepEqual(await question(), expected);
}

try {
  await send("Browser.setDownloadBehavior", { behavior: "allow", downloadPath: profile });
  const { targetId } = await send("Target.createTarget", { url: `http://127.0.0.1:${server.address().port}/` });
  const { sessionId } = await send("Target.attachToTarget", { targetId, flatten: true });
  const run = async (expression) =>
    (await send("Runtime.evaluate", { expression, returnByValue: true, userGesture: true }, sessionId)).result.value;
  const texts = (selector) => () =>
    run(`[...document.querySelectorAll("${selector}")].map((element) => element.innerText.trim())`);
  const click = async (selector, text) => {
    await expectSoon(texts(`${selector}:enabled`), [text]);
    await run(`document.querySelector("${selector}").click()`);
  };

  const warning = ["This browser can't keep prints. Download any that you want to keep."];
  await expectSoon(texts(".trouble"), warning);
  await click(".press", "Press a print");
  await click(".pinned", "1");
  await click("dialog .primary", "Download");
  const picture = path.join(profile, "wrinkle-print-1.png");
  await expectSoon(() => fs.existsSync(picture) && fs.readFileSync(picture).toString("latin1", 1, 4), "PNG");

  // The print and the line are both still there once the save has failed.
  await sleep(1000);
  await expectSoon(texts(".pinned"), ["1"]);
  await expectSoon(texts(".trouble"), warning);
} finally {
  chromium.kill();
  await exited;
  server.close();
  fs.rmSync(profile, { recursive: true, force: true, maxRetries: 10 });
}
