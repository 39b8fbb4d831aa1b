// Serves the built site, and plays it in a real Chromium, for what a page test can't do.
import assert from "node:assert/strict";
import { spawn } from "node:child_process";
import { once } from "node:events";
import fs from "node:fs";
import http from "node:http";
import os from "node:os";
import path from "node:path";
import { setTimeout as sleep } from "node:timers/promises";
import { isDeepStrictEqual } from "node:util";

export { sleep };

export async function expectSoon(question, expected, seconds = 30) {
  const deadline = Date.now() + 1000 * seconds;
  while (Date.now() < deadline) {
    // A page that's being replaced can't answer. The last try, below, reports any other error.
    if (isDeepStrictEqual(await question().catch((error) => error), expected)) return;
    await sleep(100);
  }
  assert.deepEqual(await question(), expected);
}

const types = { ".html": "text/html", ".js": "text/javascript", ".css": "text/css", ".wasm": "application/wasm" };

async function startHost() {
  const server = http.createServer(async (request, response) => {
    await host.onRequest(request.url);
    if (request.url === "/elsewhere") {
      return response.writeHead(200, { "content-type": "text/html" }).end("<!doctype html><h1>Elsewhere</h1>");
    }

    const file = path.join(process.env.SITE, request.url === "/" ? "index.html" : request.url);
    if (!fs.existsSync(file)) return response.writeHead(404).end();
    const headers = { "content-type": types[path.extname(file)] ?? "", "cache-control": "no-cache" };
    response.writeHead(200, headers).end(fs.readFileSync(file));
  });
  await once(server.listen(0, "127.0.0.1"), "listening");
  const { port } = server.address();
  const host = {
    origin: `http://127.0.0.1:${port}`,
    // A script may replace this. The reply waits for it.
    onRequest: async (address) => {},
    restart: () => once(server.listen(port, "127.0.0.1"), "listening"),
    stop: () => server.close().closeAllConnections(),
  };
  return host;
}

function startChromium(profile) {
  // Root can't have Chromium's sandbox.
  const sandbox = process.getuid() === 0 || process.env.STET_NO_BROWSER_SANDBOX ? ["--no-sandbox"] : [];
  const chromium = spawn(
    process.env.CHROME_PATH ?? "chromium",
    ["--headless", ...sandbox, "--remote-debugging-pipe", `--user-data-dir=${profile}`],
    { stdio: ["ignore", "ignore", "ignore", "pipe", "pipe"], timeout: 500_000 },
  );
  const exited = once(chromium, "close");

  // Each message of the DevTools protocol is JSON that ends in a zero byte.
  const replies = new Map();
  let unread = "";
  chromium.stdio[4].setEncoding("utf8").on("data", (text) => {
    const messages = (unread + text).split("\0");
    unread = messages.pop();
    for (const message of messages.map((json) => JSON.parse(json))) {
      replies.get(message.id)?.(message);

      // The player says yes to "Leave site?".
      if (message.method === "Page.javascriptDialogOpening") {
        send("Page.handleJavaScriptDialog", { accept: true }, message.sessionId);
      }
    }
  });

  async function send(method, params, sessionId) {
    const id = replies.size + 1;
    const reply = new Promise((resolve) => replies.set(id, resolve));
    chromium.stdio[3].write(JSON.stringify({ id, method, params, sessionId }) + "\0");
    const { result, error } = await Promise.race([reply, exited.then(() => ({ error: "Chromium ended" }))]);
    assert.equal(error, undefined);
    return result;
  }

  return {
    send,
    async stop() {
      chromium.kill();
      await exited;
    },
  };
}

class Tab {
  constructor(send, host, downloads) {
    Object.assign(this, { send, host, downloads });
  }

  async run(expression) {
    const options = { expression, returnByValue: true, awaitPromise: true, userGesture: true };
    return (await this.send("Runtime.evaluate", options)).result.value;
  }

  texts(selector) {
    return this.run(`[...document.querySelectorAll("${selector}")].map((element) => element.innerText.trim())`);
  }

  expectTexts(selector, expected, seconds) {
    return expectSoon(() => this.texts(selector), expected, seconds);
  }

  async visit(address) {
    await this.send("Page.navigate", { url: this.host.origin + address });
  }

  async reload() {
    await this.run("window.isOld = true");
    await this.send("Page.reload");
    await expectSoon(() => this.run("!window.isOld && !!document.querySelector('.press:enabled')"), true);
  }

  // Waits for a button that has this text or label, and presses it without moving any pointer.
  click(name) {
    return expectSoon(() => this.run(`{
      const button = [...document.querySelectorAll("button:enabled")]
        .find((button) => (button.ariaLabel ?? button.innerText.trim()) === "${name}");
      button?.click();
      button ? "${name}" : "no such button";
    }`), name);
  }

  async throwAway(number) {
    await this.click(`Print ${number}`);
    await this.click("Throw away");
  }

  // Waits for the only line by the wall to name these, such as "Prints 7 and 8".
  expectUnsaved(prints, seconds) {
    const named = async () => (await this.texts(".trouble")).map((line) => line.split(" couldn't be saved.")[0]);
    return expectSoon(named, [prints], seconds);
  }

  // Opens a print, and gives the bytes of its download.
  async download(number) {
    const file = path.join(this.downloads, `wrinkle-print-${number}.png`);
    await this.click(`Print ${number}`);
    await this.click("Download");
    await expectSoon(async () => fs.existsSync(file) && fs.readFileSync(file).toString("latin1", 1, 4), "PNG");
    await this.click("Close");
    const picture = fs.readFileSync(file);
    fs.rmSync(file);
    return picture;
  }
}

// Gives `play` a blank tab, in a browser that has never seen the site.
export async function withTab(play, { preferences = {} } = {}) {
  const profile = fs.mkdtempSync(path.join(os.tmpdir(), "bath-wrinkles-"));
  fs.mkdirSync(path.join(profile, "Default"));
  fs.writeFileSync(path.join(profile, "Default", "Preferences"), JSON.stringify(preferences));
  const host = await startHost();
  const chromium = startChromium(profile);
  try {
    await chromium.send("Browser.setDownloadBehavior", { behavior: "allow", downloadPath: profile });
    const { targetId } = await chromium.send("Target.createTarget", { url: "about:blank" });
    const { sessionId } = await chromium.send("Target.attachToTarget", { targetId, flatten: true });
    await chromium.send("Page.enable", {}, sessionId);
    await play(new Tab((method, params) => chromium.send(method, params, sessionId), host, profile));
  } finally {
    await chromium.stop();
    host.stop();
    await fs.promises.rm(profile, { recursive: true, force: true, maxRetries: 10 });
  }
}
