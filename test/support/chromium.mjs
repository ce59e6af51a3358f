// Serves a built site on the loopback address, and drives it in a real Chromium. A page test can't
// take this one's place, since its clock is simulated and it can't drag with the right button.
import { spawn } from "node:child_process";
import { once } from "node:events";
import fs from "node:fs";
import http from "node:http";
import os from "node:os";
import path from "node:path";

const types = { ".html": "text/html", ".js": "text/javascript", ".svg": "image/svg+xml" };

async function serve(site) {
  const server = http.createServer((request, response) => {
    const file = path.join(site, request.url === "/" ? "index.html" : request.url);
    if (!fs.existsSync(file)) return response.writeHead(404).end();
    response.writeHead(200, { "content-type": types[path.extname(file)] ?? "text/plain" });
    response.end(fs.readFileSync(file));
  });
  await once(server.listen(0, "127.0.0.1"), "listening");
  return server;
}

// Gives `work` a tab of 1280 by 800, and closes everything when it's done.
export async function withTab(site, work) {
  const server = await serve(site);
  const profile = fs.mkdtempSync(path.join(os.tmpdir(), "lizards-"));
  const browser = spawn(
    process.env.CHROME_PATH ?? process.env.CHROME ?? "chromium",
    ["--headless", "--no-sandbox", "--remote-debugging-pipe", `--user-data-dir=${profile}`],
    { stdio: ["ignore", "ignore", "ignore", "pipe", "pipe"] },
  );

  const waiting = new Map();
  let lastId = 0, unread = "", sessionId;
  browser.stdio[4].on("data", (chunk) => {
    const messages = (unread + chunk).split("\0");
    unread = messages.pop();
    for (const message of messages.map((text) => JSON.parse(text))) {
      waiting.get(message.id ?? message.method)?.(message);
    }
  });

  const send = (method, params = {}) => new Promise((resolve, reject) => {
    waiting.set(++lastId, ({ result, error }) => error ? reject(new Error(error.message)) : resolve(result));
    browser.stdio[3].write(JSON.stringify({ id: lastId, method, params, sessionId }) + "\0");
  });

  const next = (event) => new Promise((resolve) => waiting.set(event, resolve));

  try {
    const { targetId } = await send("Target.createTarget", { url: "about:blank" });
    ({ sessionId } = await send("Target.attachToTarget", { targetId, flatten: true }));
    await send("Emulation.setDeviceMetricsOverride", { width: 1280, height: 800, deviceScaleFactor: 1, mobile: false });
    await send("Page.enable");
    await send("Performance.enable", { timeDomain: "threadTicks" });
    return await work(new Tab(send, next, `http://127.0.0.1:${server.address().port}`));
  } finally {
    sessionId = undefined;
    send("Browser.close");
    await once(browser, "exit");
    server.close();
    server.closeAllConnections();
    fs.rmSync(profile, { recursive: true, force: true, maxRetries: 10 });
  }
}

class Tab {
  constructor(send, next, origin) { Object.assign(this, { send, next, origin }); }

  async evaluate(expression) {
    const reply = await this.send("Runtime.evaluate", { expression, awaitPromise: true, returnByValue: true });
    if (reply.exceptionDetails) throw new Error(reply.result.description);
    return reply.result.value;
  }

  drawn() {
    return this.evaluate("new Promise((done) => requestAnimationFrame(() => requestAnimationFrame(done)))");
  }

  async visit(address, isReady) {
    const loaded = this.next("Page.loadEventFired");
    await this.send("Page.navigate", { url: this.origin + address });
    await loaded;
    await this.evaluate(`new Promise(function look(done) { ${isReady} ? done() : setTimeout(look, 20, done) })`);
    await this.drawn();
  }

  middleOf(selector) {
    return this.evaluate(`{
      const box = document.querySelector(${JSON.stringify(selector)}).getBoundingClientRect();
      [box.x + box.width / 2, box.y + box.height / 2]
    }`);
  }

  mouse(type, [x, y], button = "left") {
    return this.send("Input.dispatchMouseEvent", { type, x, y, button, clickCount: 1 });
  }

  async drag(from, to, button) {
    await this.mouse("mousePressed", from, button);
    if (to !== from) await this.mouse("mouseMoved", to, button);
    await this.mouse("mouseReleased", to, button);
    await this.drawn();
  }

  tap(spot, button) { return this.drag(spot, spot, button); }

  async click(selector) { await this.tap(await this.middleOf(selector)); }

  // The seconds that the page has worked since it loaded. Other programs on a busy machine add little.
  async secondsWorked() {
    const { metrics } = await this.send("Performance.getMetrics");
    return metrics.find(({ name }) => name === "TaskDuration").value;
  }
}
