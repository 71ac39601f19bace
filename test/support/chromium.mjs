// Opens the built site in Chromium, and drives it by the DevTools protocol.
import { spawn } from "node:child_process";
import { once } from "node:events";
import fs from "node:fs";
import http from "node:http";
import os from "node:os";
import path from "node:path";
import { setTimeout as sleep } from "node:timers/promises";

const types = { ".html": "text/html", ".js": "text/javascript", ".css": "text/css" };

// This runs in the page, so that every run has the same deal, and frames come only when asked for.
function fixChanceAndTime() {
  let seed = 1;
  crypto.getRandomValues = (numbers) => {
    for (let i = 0; i < numbers.length; i++) numbers[i] = seed = (seed * 48271) % 2147483647;
    return numbers;
  };

  const waiting = [];
  let now = 0;
  window.requestAnimationFrame = (draw) => waiting.push(draw);
  window.playFrame = () => {
    now += 100;
    for (const draw of waiting.splice(0)) draw(now);
  };
}

function serve(site) {
  return http.createServer((request, reply) => {
    const file = path.join(site, request.url === "/" ? "index.html" : request.url);
    if (!fs.existsSync(file)) return reply.writeHead(404).end();
    reply.writeHead(200, { "content-type": types[path.extname(file)] ?? "image/svg+xml" });
    reply.end(fs.readFileSync(file));
  });
}

// Messages go each way as JSON, with a zero byte after each.
function connect(browser) {
  const waiting = new Map();
  let [lastId, unread] = [0, ""];
  browser.stdio[4].setEncoding("utf8").on("data", (text) => {
    const messages = (unread + text).split("\0");
    unread = messages.pop();
    for (const message of messages.map((json) => JSON.parse(json))) waiting.get(message.id)?.(message);
  });

  return (method, params = {}, sessionId) =>
    new Promise((resolve, reject) => {
      waiting.set(++lastId, ({ error, result }) => (error ? reject(error) : resolve(result)));
      setTimeout(() => reject(new Error(`no answer to ${method}`)), 60_000).unref();
      browser.stdio[3].write(JSON.stringify({ id: lastId, method, params, sessionId }) + "\0");
    });
}

export async function openSite() {
  const server = serve(process.env.SITE).listen(0, "127.0.0.1");
  const profile = fs.mkdtempSync(path.join(os.tmpdir(), "chromium-"));
  const browser = spawn(
    process.env.CHROME ?? process.env.CHROME_PATH ?? "chromium",
    ["--headless", "--no-sandbox", "--mute-audio", "--remote-debugging-pipe", `--user-data-dir=${profile}`],
    { stdio: ["ignore", "ignore", "ignore", "pipe", "pipe"] },
  );
  const tell = connect(browser);
  const { targetId } = await tell("Target.createTarget", { url: "about:blank" });
  const { sessionId } = await tell("Target.attachToTarget", { targetId, flatten: true });
  const send = (method, params) => tell(method, params, sessionId);

  // Calls a function in the page.
  async function run(code, ...values) {
    const expression = `(${code})(...${JSON.stringify(values)})`;
    const { result, exceptionDetails } = await send("Runtime.evaluate", { expression, returnByValue: true });
    if (exceptionDetails) throw new Error(result.description);
    return result.value;
  }

  // The show moves on only while this waits.
  async function runUntilTrue(code, value) {
    for (const deadline = Date.now() + 60_000; Date.now() < deadline; await sleep(10)) {
      if (await run(code, value)) return;
      await run(() => window.playFrame?.());
    }
    throw new Error(`waited a minute for ${value}`);
  }

  // Less motion keeps the lobby and the replay still.
  async function forceColors(theme) {
    const features = [
      { name: "forced-colors", value: theme ? "active" : "none" },
      { name: "prefers-color-scheme", value: theme ?? "dark" },
      { name: "prefers-reduced-motion", value: "reduce" },
    ];
    await send("Emulation.setEmulatedMedia", { features });
    await run(() => document.getAnimations().forEach((animation) => animation.finish()));
  }

  await send("Page.enable");
  await send("Emulation.setFocusEmulationEnabled", { enabled: true });
  await send("Emulation.setDeviceMetricsOverride", { width: 1280, height: 900, deviceScaleFactor: 1, mobile: false });
  await send("Page.addScriptToEvaluateOnNewDocument", { source: `(${fixChanceAndTime})()` });
  await forceColors(null);
  await send("Page.navigate", { url: `http://127.0.0.1:${server.address().port}/` });

  return {
    run,
    forceColors,

    // Clicks the first button whose name has these words, once there is one.
    click: (words) =>
      runUntilTrue((words) => {
        const buttons = [...document.querySelectorAll("button:enabled")];
        const button = buttons.find((it) => (it.ariaLabel ?? it.textContent).includes(words));
        button?.click();
        return button !== undefined;
      }, words),

    waitFor: (...selectors) =>
      runUntilTrue((selectors) => selectors.every((it) => document.querySelector(it)), selectors),

    // An element's pixels as a PNG, in base 64. Its edges are left out, since they may be rounded.
    async picture(selector) {
      const box = await run((it) => document.querySelector(it).getBoundingClientRect().toJSON(), selector);
      const clip = { x: box.x + 8, y: box.y + 2, width: box.width - 16, height: box.height - 4, scale: 1 };
      return (await send("Page.captureScreenshot", { clip })).data;
    },

    async close() {
      tell("Browser.close");
      await once(browser, "exit");
      server.close();
      fs.rmSync(profile, { recursive: true, force: true, maxRetries: 10 });
    },
  };
}
