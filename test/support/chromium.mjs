// Serves the built site, and drives one tab of Chromium, for what a page test can't set or see.
import { spawn } from "node:child_process";
import { once } from "node:events";
import fs from "node:fs";
import http from "node:http";
import os from "node:os";
import path from "node:path";

const types = { ".html": "text/html", ".js": "text/javascript", ".svg": "image/svg+xml" };

function serve(request, response, isRefused) {
  const { pathname } = new URL(request.url, "http://127.0.0.1");
  const file = path.join(process.env.SITE, pathname === "/" ? "index.html" : pathname);
  if (!fs.existsSync(file) || isRefused(request)) return response.writeHead(404).end();
  response.setHeader("content-type", types[path.extname(file)] ?? "text/plain");
  response.end(fs.readFileSync(file));
}

// Calls `use` with a tab, and then stops the browser and the server. The server answers "not found"
// to each request that `isRefused` picks.
export async function withTab(use, isRefused = () => false) {
  const server = http.createServer((request, response) => serve(request, response, isRefused));
  server.listen(0, "127.0.0.1");
  await once(server, "listening");
  const origin = `http://127.0.0.1:${server.address().port}`;
  const profile = fs.mkdtempSync(path.join(os.tmpdir(), "triangles-"));
  const chromium = spawn(
    process.env.CHROME_PATH ?? process.env.CHROME ?? "chromium",
    ["--headless", "--no-sandbox", "--remote-debugging-pipe", `--user-data-dir=${profile}`],
    { stdio: ["ignore", "ignore", "ignore", "pipe", "pipe"], timeout: 300_000 },
  );
  const ended = once(chromium, "exit");

  const waiting = new Map();
  let unread = "", sessionId;
  chromium.stdio[4].setEncoding("utf8").on("data", (text) => {
    const messages = (unread + text).split("\0");
    unread = messages.pop();
    for (const message of messages.map((it) => JSON.parse(it))) waiting.get(message.id)?.(message);
  });

  async function send(method, params = {}) {
    const id = waiting.size + 1;
    const reply = new Promise((resolve) => waiting.set(id, resolve));
    chromium.stdio[3].write(JSON.stringify({ id, method, params, sessionId }) + "\0");
    const { error, result } = await Promise.race([reply, ended.then(() => ({ error: "it ended" }))]);
    if (error) throw new Error(`${method}: ${JSON.stringify(error)}`);
    return result;
  }

  // Runs a function in the page.
  async function run(code, ...values) {
    const { result, exceptionDetails } = await send("Runtime.evaluate", {
      expression: `(${code})(...${JSON.stringify(values)})`,
      awaitPromise: true,
      returnByValue: true,
    });
    if (exceptionDetails) throw new Error(result.description);
    return result.value;
  }

  async function waitFor(selector) {
    while (!(await run((it) => document.querySelector(it) !== null, selector))) {
      await new Promise((resolve) => setTimeout(resolve, 20));
    }
  }

  async function visit(address) {
    await send("Page.navigate", { url: new URL(address, origin).href });
    await waitFor("main");
  }

  async function click(selector) {
    await waitFor(selector);
    await run((it) => {
      document.querySelector(it).dispatchEvent(new MouseEvent("click", { bubbles: true }));
      return new Promise(requestAnimationFrame);
    }, selector);
  }

  async function text(selector) {
    await waitFor(selector);
    return run((it) => document.querySelector(it).textContent, selector);
  }

  async function attribute(selector, name) {
    await waitFor(selector);
    return run((it, key) => document.querySelector(it).getAttribute(key), selector, name);
  }

  try {
    const { targetId } = await send("Target.createTarget", { url: "about:blank" });
    ({ sessionId } = await send("Target.attachToTarget", { targetId, flatten: true }));
    await use({ origin, send, run, waitFor, visit, click, text, attribute });
  } finally {
    chromium.kill();
    await ended;
    server.close();

    // Chromium's helpers may still be writing there. Unlike rmSync, each retry of rm looks again.
    await fs.promises.rm(profile, { recursive: true, force: true, maxRetries: 10 });
  }
}
