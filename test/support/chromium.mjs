// Serves the built site on the loopback address, and opens it in a headless Chromium.
import { spawn } from "node:child_process";
import { once } from "node:events";
import { existsSync } from "node:fs";
import { mkdtemp, readFile, rm } from "node:fs/promises";
import { createServer } from "node:http";
import { tmpdir } from "node:os";
import { delimiter, extname, join } from "node:path";
import { setTimeout as sleep } from "node:timers/promises";

const contentTypes = { ".html": "text/html", ".js": "text/javascript", ".css": "text/css" };

async function serve(folder) {
  const server = createServer(async (request, response) => {
    const path = new URL(request.url, "file:").pathname.replace(/\/$/, "/index.html");
    const body = await readFile(join(folder, path)).catch(() => null);
    const type = contentTypes[extname(path)] ?? "application/octet-stream";
    response.writeHead(body ? 200 : 404, { "content-type": type }).end(body);
  });
  await once(server.listen(0, "127.0.0.1"), "listening");
  return server;
}

function findChromium() {
  const names = ["chrome-headless-shell", "chromium", "chromium-browser", "google-chrome"];
  const folders = process.env.PATH.split(delimiter);
  const onPath = names.flatMap((name) => folders.map((folder) => join(folder, name)));
  const found = process.env.CHROME_PATH ?? onPath.find(existsSync);
  if (!found) throw new Error("Chromium isn't on PATH, and CHROME_PATH isn't set.");
  return found;
}

// Returns a function that makes a DevTools call. Each message is JSON that ends in a zero byte.
function connect(chromium) {
  const waiting = new Map();
  let lastId = 0, unread = "";
  chromium.stdio[4].setEncoding("utf8").on("data", (chunk) => {
    const messages = (unread + chunk).split("\0");
    unread = messages.pop();
    for (const reply of messages.map((text) => JSON.parse(text))) waiting.get(reply.id)?.(reply);
  });
  chromium.on("exit", () => {
    for (const answer of waiting.values()) answer({ error: { message: "Chromium has stopped." } });
  });

  return async (method, params = {}, sessionId) => {
    const id = ++lastId;
    chromium.stdio[3].write(JSON.stringify({ id, method, params, sessionId }) + "\0");
    const { result, error } = await new Promise((answer) => waiting.set(id, answer));
    if (error) throw new Error(`${method}: ${error.message}`);
    return result;
  };
}

function launch(program, profile) {
  const flags = ["--headless", "--remote-debugging-pipe", "--disable-background-networking"];
  if (process.getuid?.() === 0) flags.push("--no-sandbox"); // Chromium has no sandbox for root.
  const chromium = spawn(program, [...flags, `--user-data-dir=${profile}`], {
    stdio: ["ignore", "ignore", "ignore", "pipe", "pipe"],
    timeout: 300_000,
    detached: true, // Its processes get a group of their own, so that they can be killed together.
  });
  const stopped = once(chromium, "exit");

  return {
    call: connect(chromium),
    async kill() {
      if ((chromium.exitCode ?? chromium.signalCode) === null) process.kill(-chromium.pid, "SIGKILL");
      await stopped;
    },
  };
}

export async function openBrowser(site) {
  const program = findChromium();
  const server = await serve(site);
  const profile = await mkdtemp(join(tmpdir(), "chromium-"));
  let { call, kill } = launch(program, profile);

  return {
    // A private tab starts with empty storage, and keeps nothing on disk.
    async openTab({ isPrivate = true, ...device }) {
      const { browserContextId } = isPrivate ? await call("Target.createBrowserContext") : {};
      const { targetId } = await call("Target.createTarget", { url: "about:blank", browserContextId });
      const { sessionId } = await call("Target.attachToTarget", { targetId, flatten: true });
      const send = (method, params) => call(method, params, sessionId);

      // Runs a function in the page, so it can use nothing from around it but its arguments.
      async function run(code, ...args) {
        const { result, exceptionDetails } = await send("Runtime.evaluate", {
          expression: `(${code})(...${JSON.stringify(args)})`,
          awaitPromise: true,
          returnByValue: true,
        });
        if (exceptionDetails) throw new Error(result.description);
        return result.value;
      }

      async function showOn({ width = 1280, media = "screen", scheme = "light" }) {
        const size = { width, height: 800, deviceScaleFactor: 1, mobile: false };
        const features = [{ name: "prefers-color-scheme", value: scheme }];
        await send("Emulation.setDeviceMetricsOverride", size);
        await send("Emulation.setEmulatedMedia", { media, features });
      }

      // A PNG of the window, in base64.
      const photograph = async () => (await send("Page.captureScreenshot", { optimizeForSpeed: true })).data;

      // Each tap is an x, a y and a time in milliseconds, which the page sees however slow it is.
      async function tap(...taps) {
        const start = Date.now();
        await send("Emulation.setTouchEmulationEnabled", { enabled: true });
        for (const [x, y, time] of taps) {
          const timestamp = (start + time) / 1000;
          await send("Input.dispatchTouchEvent", { type: "touchStart", touchPoints: [{ x, y }], timestamp });
          await send("Input.dispatchTouchEvent", { type: "touchEnd", touchPoints: [], timestamp });
          await run(() => new Promise((drawn) => requestAnimationFrame(() => requestAnimationFrame(drawn))));
        }
      }

      async function type(text) {
        for (const key of text) {
          await send("Input.dispatchKeyEvent", { type: "keyDown", key, text: key });
          await send("Input.dispatchKeyEvent", { type: "keyUp", key });
        }
      }

      await showOn(device);
      await send("Page.navigate", { url: `http://127.0.0.1:${server.address().port}/` });
      while (!(await run(() => document.querySelector("main") !== null))) await sleep(20);
      return { run, showOn, photograph, tap, type, close: () => call("Target.closeTarget", { targetId }) };
    },

    async crashAndRestart() {
      await kill();
      ({ call, kill } = launch(program, profile));
    },

    async close() {
      await kill();
      server.close();
      await rm(profile, { recursive: true, force: true, maxRetries: 10 });
    },
  };
}
