// Opens the built site in Chromium, with a real clock and a real audio thread.
import { spawn } from "node:child_process";
import { once } from "node:events";
import { mkdtemp, readFile, rm } from "node:fs/promises";
import { createServer } from "node:http";
import { tmpdir } from "node:os";
import { extname, join } from "node:path";

const types = { ".html": "text/html", ".css": "text/css", ".svg": "image/svg+xml" };

// Serves the site, with this folder's files under /support/.
async function serve() {
  const server = createServer(async (request, response) => {
    const { pathname } = new URL(request.url, "http://127.0.0.1");
    const root = pathname.startsWith("/support/") ? join(import.meta.dirname, "..") : process.env.SITE;
    const file = join(root, pathname === "/" ? "index.html" : pathname);
    const body = await readFile(file).catch(() => null);
    response.writeHead(body ? 200 : 404, { "content-type": types[extname(file)] ?? "text/javascript" });
    response.end(body);
  });
  await once(server.listen(0, "127.0.0.1"), "listening");
  return server;
}

function launch(profile) {
  const flags = [
    "--headless",
    "--remote-debugging-pipe",
    `--user-data-dir=${profile}`,
    "--window-size=1280,900",
    "--disable-background-networking",
    "--mute-audio",
    "--autoplay-policy=document-user-activation-required",
    // With this the opening coins are already at rest.
    "--force-prefers-reduced-motion",
  ];
  if (process.env.STET_NO_BROWSER_SANDBOX) flags.push("--no-sandbox");
  const program = process.env.CHROME_PATH ?? process.env.CHROME ?? "chromium";
  return spawn(program, flags, { stdio: ["ignore", "ignore", "ignore", "pipe", "pipe"] });
}

// Returns a function that sends one command of the DevTools protocol, and waits for its result.
function connect(chromium) {
  const waiting = new Map();
  const gone = once(chromium, "exit").then(() => ({ error: { message: "Chromium has quit" } }));
  let unread = "";
  chromium.stdio[4].setEncoding("utf8").on("data", (text) => {
    const messages = (unread + text).split("\0");
    unread = messages.pop();
    for (const reply of messages.map((message) => JSON.parse(message))) waiting.get(reply.id)?.(reply);
  });

  return async (method, params = {}, sessionId = undefined) => {
    const id = waiting.size + 1;
    const reply = new Promise((resolve) => waiting.set(id, resolve));
    chromium.stdio[3].write(`${JSON.stringify({ id, method, params, sessionId })}\0`);
    const { result, error } = await Promise.race([reply, gone]);
    if (error) throw new Error(`${method}: ${error.message}`);
    return result;
  };
}

class Tab {
  constructor(send) {
    this.send = send;
  }

  async evaluate(expression) {
    const options = { expression, returnByValue: true, awaitPromise: true };
    const { result, exceptionDetails } = await this.send("Runtime.evaluate", options);
    if (exceptionDetails) throw new Error(`${expression}: ${result.description}`);
    return result.value;
  }

  async press(key) {
    for (const type of ["keyDown", "keyUp"]) {
      await this.send("Input.dispatchKeyEvent", { type, key, code: `Key${key.toUpperCase()}` });
    }
  }

  // These two stay down while `meanwhile` runs.
  async click(point, meanwhile = () => {}) {
    const button = { ...point, button: "left", clickCount: 1 };
    await this.send("Input.dispatchMouseEvent", { type: "mousePressed", ...button });
    await meanwhile();
    await this.send("Input.dispatchMouseEvent", { type: "mouseReleased", ...button });
  }

  async tap(point, meanwhile = () => {}) {
    await this.send("Input.dispatchTouchEvent", { type: "touchStart", touchPoints: [point] });
    await meanwhile();
    await this.send("Input.dispatchTouchEvent", { type: "touchEnd", touchPoints: [] });
  }

  async frames(count) {
    for (let frame = 0; frame < count; frame++) await this.evaluate("new Promise(requestAnimationFrame)");
  }

  // Gives the page no frame while `meanwhile` runs, as if one frame took that long.
  async betweenFrames(meanwhile) {
    await this.evaluate(`{
      const request = requestAnimationFrame.bind(window), stall = Promise.withResolvers();
      requestAnimationFrame = (draw) => stall.promise.then(() => request(draw));
      window.endStall = () => stall.resolve(requestAnimationFrame = request);
      new Promise(request);
    }`);
    await meanwhile();
    await this.evaluate("endStall()");
  }
}

// Calls `use` with a tab of a new browser, in which the script `prelude` runs before the page.
export async function withTab(prelude, use) {
  const server = await serve();
  const profile = await mkdtemp(join(tmpdir(), "counter-"));
  const chromium = launch(profile);
  const closed = once(chromium, "close");
  const send = connect(chromium);
  try {
    const { targetId } = await send("Target.createTarget", { url: "about:blank" });
    const { sessionId } = await send("Target.attachToTarget", { targetId, flatten: true });
    const tab = new Tab((method, params) => send(method, params, sessionId));
    await tab.send("Page.enable");
    await tab.send("Page.addScriptToEvaluateOnNewDocument", { source: prelude });
    await tab.send("Page.navigate", { url: `http://127.0.0.1:${server.address().port}/` });
    await use(tab);
  } finally {
    await send("Browser.close").catch(() => chromium.kill());
    await closed;
    server.close();
    await rm(profile, { recursive: true, force: true, maxRetries: 5 });
  }
}
