// Opens the built site in Chromium, for what test_tabs can't set up or measure.
import { spawn } from "node:child_process";
import { once } from "node:events";
import { mkdtemp, readFile, rm } from "node:fs/promises";
import { createServer } from "node:http";
import { tmpdir } from "node:os";
import { extname, join } from "node:path";

const contentTypes = { ".html": "text/html", ".js": "text/javascript", ".svg": "image/svg+xml" };

async function serve(folder) {
  const server = createServer(async (request, response) => {
    const { pathname } = new URL(request.url, "http://127.0.0.1");
    const file = join(folder, pathname === "/" ? "index.html" : pathname);
    const body = await readFile(file).catch(() => null);
    response.writeHead(body ? 200 : 404, { "content-type": contentTypes[extname(file)] ?? "" });
    response.end(body);
  });
  await once(server.listen(0, "127.0.0.1"), "listening");
  return server;
}

// Gives a function that sends Chromium one DevTools command, and waits for its result.
function connect(chromium) {
  const waiting = new Map();
  let sent = 0, unread = "";
  chromium.stdio[4].setEncoding("utf8").on("data", (text) => {
    const messages = (unread + text).split("\0");
    unread = messages.pop();
    for (const message of messages.map((json) => JSON.parse(json))) waiting.get(message.id)?.(message);
  });
  return async (method, params = {}, sessionId) => {
    const id = ++sent;
    chromium.stdio[3].write(JSON.stringify({ id, method, params, sessionId }) + "\0");
    const { result, error } = await new Promise((resolve) => waiting.set(id, resolve));
    if (error) throw new Error(`${method}: ${error.message}`);
    return result;
  };
}

// A tab with storage of its own. `media` is such as { "forced-colors": "active" }.
async function openTab(sendToBrowser, url, { width, height, pixelRatio, media }) {
  const { browserContextId } = await sendToBrowser("Target.createBrowserContext");
  const { targetId } = await sendToBrowser("Target.createTarget", { url: "about:blank", browserContextId });
  const { sessionId } = await sendToBrowser("Target.attachToTarget", { targetId, flatten: true });
  const send = (method, params) => sendToBrowser(method, params, sessionId);

  // Runs a function in the page, which it can only reach through its arguments and its result.
  async function run(code, ...args) {
    const expression = `(${code})(...${JSON.stringify(args)})`;
    const { result, exceptionDetails } =
      await send("Runtime.evaluate", { expression, awaitPromise: true, returnByValue: true });
    if (exceptionDetails) throw new Error(exceptionDetails.exception.description);
    return result.value;
  }

  // Waits for the page to be drawn, and skips to the end of anything that's moving.
  const settle = () => run(async () => {
    await new Promise((done) => requestAnimationFrame(() => setTimeout(done)));
    for (const animation of document.getAnimations()) animation.finish();
  });
  const has = (selector) => run((wanted) => document.querySelector(wanted) !== null, selector);

  await send("Emulation.setDeviceMetricsOverride", { width, height, deviceScaleFactor: pixelRatio, mobile: false });
  await send("Emulation.setEmulatedMedia", {
    features: Object.entries(media).map(([name, value]) => ({ name, value })),
  });
  await send("Page.navigate", { url });
  while (!(await has("main"))) await settle();

  return {
    run,
    has,
    // Scrolls to it, and leaves the pointer over it.
    async click(selector) {
      const middle = await run((wanted) => {
        const element = document.querySelector(wanted);
        element.scrollIntoView({ block: "center" });
        const { x, y, width, height } = element.getBoundingClientRect();
        return { x: x + width / 2, y: y + height / 2 };
      }, selector);
      for (const type of ["mouseMoved", "mousePressed", "mouseReleased"]) {
        await send("Input.dispatchMouseEvent", { type, ...middle, button: "left", clickCount: 1 });
      }

      await settle();
    },
    async press(keys) {
      for (const key of keys) {
        for (const type of ["keyDown", "keyUp"]) await send("Input.dispatchKeyEvent", { type, key });
        await settle();
      }
    },
    // Gives a PNG file of the window, in base 64.
    async screenshot() {
      await settle();
      return (await send("Page.captureScreenshot", { optimizeForSpeed: true })).data;
    },
    close: () => sendToBrowser("Target.disposeBrowserContext", { browserContextId }),
  };
}

// Calls `use` with a function that opens a tab at an address, and then stops all that it started.
export async function withSite(folder, use) {
  const profile = await mkdtemp(join(tmpdir(), "soggy-bowling-"));
  const server = await serve(folder);
  const flags = ["--headless", "--remote-debugging-pipe", `--user-data-dir=${profile}`];

  // Chromium has no sandbox for root. It only opens this site.
  if (process.getuid?.() === 0) flags.push("--no-sandbox");
  const chromium = spawn(process.env.CHROME_PATH ?? "chromium", flags, {
    stdio: ["ignore", "ignore", "ignore", "pipe", "pipe"],
  });
  const send = connect(chromium), exited = once(chromium, "exit");
  const origin = `http://127.0.0.1:${server.address().port}`;
  try {
    await Promise.race([
      use((address, window) => openTab(send, origin + address, window)),
      exited.then(() => Promise.reject(new Error("Chromium stopped"))),
    ]);
  } finally {
    chromium.kill();
    server.close();
    await exited;
    await rm(profile, { recursive: true, force: true, maxRetries: 10 });
  }
}
