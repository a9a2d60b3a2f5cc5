// Shows nests on the built site in Chromium, and reads the pixels, which a page test can't.
import { spawn } from "node:child_process";
import { once } from "node:events";
import { mkdtemp, readFile, rm } from "node:fs/promises";
import { createServer } from "node:http";
import { tmpdir } from "node:os";
import { extname, join } from "node:path";

const types = { ".html": "text/html", ".css": "text/css", ".js": "text/javascript" };

// `steps` is given a page, and both the browser and the server stop when it ends.
export async function withPage(steps) {
  const server = createServer(async (request, response) => {
    const path = request.url === "/" ? "/index.html" : request.url;
    const body = await readFile(join(process.env.SITE, path)).catch(() => null);
    response.writeHead(body ? 200 : 404, { "content-type": types[extname(path)] ?? "text/plain" });
    response.end(body);
  });
  await once(server.listen(0, "127.0.0.1"), "listening");

  // This keeps Chromium's own sandbox just when `stet test` does.
  const sandbox = process.env.STET_NO_BROWSER_SANDBOX === "1" ? ["--no-sandbox"] : [];
  const profile = await mkdtemp(join(tmpdir(), "nest-"));
  const browser = spawn(
    process.env.CHROME_PATH ?? "chromium",
    ["--headless", "--remote-debugging-pipe", `--user-data-dir=${profile}`, ...sandbox],
    { stdio: ["ignore", "ignore", "ignore", "pipe", "pipe"], timeout: 300_000 },
  );
  const closed = once(browser, "close");
  const send = connect(browser);
  try {
    await steps(await openPage(send, `http://127.0.0.1:${server.address().port}/`));
  } finally {
    send("Browser.close").catch(() => {});  // It may stop before it answers.
    await closed;
    server.close();
    await rm(profile, { recursive: true, maxRetries: 5 });
  }
}

// The DevTools protocol is JSON, with a zero byte after each message.
function connect(browser) {
  const waiting = [];
  let unread = "";
  browser.stdio[4].setEncoding("utf8").on("data", (text) => {
    const messages = (unread + text).split("\0");
    unread = messages.pop();
    for (const { id, result, error } of messages.map((message) => JSON.parse(message))) {
      if (id !== undefined) error ? waiting[id].reject(error) : waiting[id].resolve(result);
    }
  });

  browser.on("close", () => waiting.forEach(({ reject }) => reject(new Error("Chromium stopped"))));

  return (method, params = {}, sessionId) => {
    const id = waiting.push(Promise.withResolvers()) - 1;
    browser.stdio[3].write(JSON.stringify({ id, method, params, sessionId }) + "\0");
    return waiting[id].promise;
  };
}

async function openPage(send, address) {
  const { targetId } = await send("Target.createTarget", { url: "about:blank" });
  const { sessionId } = await send("Target.attachToTarget", { targetId, flatten: true });
  const call = (method, params) => send(method, params, sessionId);

  // Runs a function in the page.
  async function run(action, ...values) {
    const reply = await call("Runtime.evaluate", {
      expression: `(${action})(...${JSON.stringify(values)})`,
      awaitPromise: true,
      returnByValue: true,
    });
    if (reply.exceptionDetails) throw new Error(reply.exceptionDetails.exception.description);
    return reply.result.value;
  }

  const count = (selector) => run((text) => document.querySelectorAll(text).length, selector);

  async function load() {
    await call("Page.navigate", { url: address });
    while ((await count("#board")) === 0);
  }

  const screen = { width: 1920, height: 1270, deviceScaleFactor: 1, mobile: false };
  const still = { name: "prefers-reduced-motion", value: "reduce" };
  await call("Emulation.setDeviceMetricsOverride", screen);
  await call("Emulation.setEmulatedMedia", { features: [still] });
  await load();

  return {
    count,

    // Opens a saved nest of one's own, with some more styles.
    async show(plan, styles = "") {
      const save = JSON.stringify({ is_at_own: true, own: plan });
      await run((text) => localStorage.setItem("nest-without-glue", text), save);
      await load();
      await run((text) => {
        document.adoptedStyleSheets = [new CSSStyleSheet()];
        document.adoptedStyleSheets[0].replaceSync(text);
      }, styles);
    },

    // The red, green and blue on the screen at each [x, y] of the mailbox's floor.
    async colorsAt(points) {
      const { data } = await call("Page.captureScreenshot", { optimizeForSpeed: true });
      return run(async (png, places) => {
        const bytes = Uint8Array.from(atob(png), (letter) => letter.charCodeAt(0));
        const picture = await createImageBitmap(new Blob([bytes]));
        const canvas = new OffscreenCanvas(picture.width, picture.height).getContext("2d");
        canvas.drawImage(picture, 0, 0);
        const pixels = canvas.getImageData(0, 0, picture.width, picture.height).data;
        const toScreen = DOMMatrix.fromMatrix(document.querySelector("#board").getScreenCTM());
        return places.map(([x, y]) => {
          const point = toScreen.transformPoint({ x, y });
          const at = 4 * (Math.floor(point.y) * picture.width + Math.floor(point.x));
          return [...pixels.subarray(at, at + 3)];
        });
      }, data, points);
    },
  };
}
